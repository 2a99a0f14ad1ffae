// Follows README.md's "Try it", step by step, so that it keeps working as it's written.
import test_tabs { css, open_tab }
import server/scenarios { becomes_true }
import ./account { join_by_form, sign_in_by_form }
import ./main { play }

test "the example in README.md ends with Ann's bass in the standings" with scenarios, test_tabs {
  play(() => {
    admin = open_tab("/")
    sign_in_by_form(admin, "admin", "a-password")
    admin.click("New derby")
    admin.type("Name", "Spring Derby")
    admin.type("Water", "Loon Lake")
    admin.type("Lines in", "2027-02-28T09:00")
    admin.type("Lines out", "2027-03-02T09:00")
    admin.click("Create derby")

    admin.click("Add a species")
    admin.type("Name", "Bass")
    admin.type("Minimum (in)", "12")
    admin.type("Trophy (in)", "20")
    admin.click("Add to the list")
    admin.click("Enter this derby")

    ann = open_tab("/", browser: "private window")
    join_by_form(ann, "Ann")
    ann.click("Spring Derby")
    ann.click("Enter this derby")
    ann.click("Log a catch")
    ann.click("Bass")
    ann.type("Length (in)", "18")
    ann.type("Boat partner", "Admin")
    ann.click(css("[role=option]", text: "Admin"))
    ann.click("Log it")
    expect ann.is_visible("It counts once Admin vouches for it. It would add 90.00 to the total.")

    expect becomes_true(5s, () => admin.texts(css(".to-vouch")) == ["1"])
    admin.click(css(".sections a[href$=vouch]"))
    admin.click(css("button", text: "Vouch for 18 in"))
    admin.click("Standings")
    expect admin.texts(css("tbody tr:first-child :is(.place, .name, .kept b, .total)"))
      == ["1", "Ann", "18 in", "90.00"]

    ann.click("My bag")
    expect ann.texts(css(".target :is(.shortest, .effect b)")) == ["12 in", "+60.00"]
  })
}
