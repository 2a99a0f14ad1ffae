import test_tabs { browser_only, css }
import server/scenarios
import ./helpers { busy_morning, entrant, on_the_water }
import ./main { play }

with scenarios

test "a full bag shows what each species has to beat, and which fish would go" with test_tabs {
  play(() => {
    (_, ann, _) = busy_morning()
    tab = ann.client.open_tab("/derbies/{ann.derby_id}")
    tab.click("My bag")
    expect tab.texts(css(".figures dd")) == ["400.00", "1st"]
    expect tab.texts(css(".bag b"))
      == ["19-inch Bass", "18-inch Bass", "10-inch Perch", "30-inch Pike", "15-inch Trout"]
    expect tab.texts(css(".bag .points")) == ["95.00", "90.00", "80.00", "75.00", "60.00"]

    // A bass has to beat her second one, at 90, and the rest have to beat the trout, at 60. A pike
    // of 24 inches or a perch of 7.5 would only equal that.
    expect tab.texts(css(".target h3")) == ["Bass", "Pike", "Perch", "Trout"]
    expect tab.texts(css(".shortest")) == ["18.25 in", "24.25 in", "7.75 in", "15.25 in"]
    expect tab.texts(css(".effect")) == [
      "+1.25, in place of the 18-inch Bass",
      "+0.63, in place of the 15-inch Trout",
      "+2.00, in place of the 15-inch Trout",
      "+1.00, in place of the 15-inch Trout",
    ]
    expect tab.count(css(".to-pass")) == 0

    // A bass's board is 26⅔ inches long.
    expect tab.attribute(css(".target:first-child .on-board"), "style") == "width: 68%;"
    expect tab.attribute(css(".bag li:first-child .on-board"), "style") == "width: 71%;"

    expect tab.texts(css(".catches a")) == [
      "15-inch Trout", "18-inch Bass", "30-inch Pike", "10-inch Perch", "19-inch Bass",
      "12-inch Trout", "17-inch Bass",
    ]
    expect tab.texts(css(".catches .badge"))
      == List.filled(5, Text("In the bag")) + ["Spare", "Spare"]
  })
}

test "a bag with room asks for the minimum, and says what would pass the next angler"
    with test_tabs {
  play(() => {
    (_, ann, bo) = busy_morning()
    cy = entrant(ann.derby_id, "cy")
    _ = cy.land("Bass", 20, bo)
    tab = ann.client.open_tab("/derbies/{ann.derby_id}")
    tab.click("cy")
    expect tab.texts(css(".figures dt")) == ["Total", "Place", "Behind bo"]
    expect tab.texts(css(".figures dd")) == ["100.00", "3rd", "66.00"]
    expect tab.count(css(".bag .open")) == 4
    expect tab.texts(css(".shortest")) == ["12 in", "24 in", "7 in", "10 in"]
    expect tab.texts(css(".effect b")) == ["+60.00", "+60.00", "+56.00", "+40.00"]
    expect tab.texts(css(".to-pass"))
      == ["13.25 in passes bo", "26.5 in passes bo", "8.5 in passes bo", "16.75 in passes bo"]

    tab.visit("/derbies/{ann.derby_id}/anglers/{bo.id}")
    expect tab.texts(css(".catches .badge"))
      == ["Undersized", "Waiting", "In the bag", "In the bag"]
    expect tab.texts(css(".would-add")) == ["Would add 95.00"]
  })
}

test "a fish of the length that's shown raises the total, and one mark shorter doesn't" {
  play(() => {
    (_, ann, bo) = busy_morning()
    asking = Server.anglers.one(ann.derby_id, ann.id)
    for position in 0..4 {
      before = ann.client.send(asking)
      target = before.targets[position]
      shortest = target.shortest else panic("the ruler is long enough")
      _ = ann.land(target.species.name, shortest - 0.25, bo)
      expect ann.client.send(asking).standing.total == before.standing.total
      _ = ann.land(target.species.name, shortest, bo)
      expect target.adds > 0
        and ann.client.send(asking).standing.total == before.standing.total + target.adds
    }
  })
}

test "the form says what a fish would add as its length is typed" with test_tabs {
  play(() => {
    (_, ann, _) = busy_morning()
    tab = ann.client.open_tab("/derbies/{ann.derby_id}/log")
    tab.click("Bass")
    tab.type("Length (in)", "18")
    expect tab.texts(css("output")) == ["Scores 90.00, but won't raise your total"]
    tab.type("Length (in)", "21")
    expect tab.texts(css("output")) == ["Scores 105.00, and would add 15.00"]
  })
}

test "an angler with no catches has no place, and can withdraw" with test_tabs {
  play(() => {
    (_, ann, _) = on_the_water()
    tab = ann.client.open_tab("/derbies/{ann.derby_id}/anglers/{ann.id}")
    expect tab.texts(css(".figures dd")) == ["0.00"]
    tab.click("Withdraw from this derby")
    tab.click("Withdraw")
    expect tab.texts(css(".angler-count")) == ["1 angler"]
  })
}

test "a fish that's waiting would add only what it scores above the fish that it replaces"
    with test_tabs {
  play(() => {
    (_, ann, bo) = busy_morning()
    _ = ann.log(ann.report("Bass", 20, bo))
    _ = ann.log(ann.report("Pike", 29, bo))
    small = ann.log(ann.report("Bass", 17.75, bo))
    tab = ann.client.open_tab("/derbies/{ann.derby_id}/anglers/{ann.id}")
    expect tab.texts(css(".would-add")) == ["Would add 12.50", "Would add 10.00"]
    tab.visit("/derbies/{ann.derby_id}/catches/{small}")
    expect tab.is_visible("It counts once bo vouches for it. It wouldn't raise the total.")
  })
}

test "a fish of over one and a half times trophy length isn't offered as a way to pass"
    with test_tabs {
  play(() => {
    (_, ann, bo) = on_the_water()
    (_, pike) = (ann.land("Bass", 15, bo), ann.land("Pike", 29.75, bo))
    screen: Text = "/anglers/{bo.id}"
    expect bo.open(screen).texts(css(".figures dd")) == ["0.00", "149.38"]
    expect bo.open(screen).texts(css(".to-pass"))[0] == "30 in passes ann"

    longer = ann.report("Pike", 30, bo)
    ann.correct(pike, ann.report("Pike", 29.75, bo), longer)
    bo.answer(pike, longer, :vouched)
    unlikely = List.filled(4, Text("One fish is unlikely to pass ann"))
    expect bo.open(screen).texts(css(".to-pass")) == unlikely

    // Nothing on the ruler would do it now.
    _ = (ann.land("Perch", 999, bo), ann.land("Perch", 999, bo))
    expect bo.open(screen).texts(css(".to-pass")) == unlikely
  })
}

test "every board stays in its card, and the captions are level" with test_tabs {
  browser_only()
  play(() => {
    (_, ann, bo) = on_the_water()
    _ = (bo.land("Bass", 47, ann), bo.land("Bass", 22, ann), bo.land("Perch", 7, ann))
    tab = bo.open("/anglers/{bo.id}")
    (cards, tapes) = (tab.bounding_boxes(css(".bag .card")), tab.bounding_boxes(css(".bag .tape")))
    captions = tab.bounding_boxes(css(".bag b"))
    for at in 0..3 {
      expect tapes[at].x + tapes[at].width < cards[at].x + cards[at].width
      expect (captions[at].y - captions[0].y).abs() < 0.5
    }
  })
}
