import tasks
import test_tabs { open_tab }
import server/scenarios { TestClient, anonymous, checkpoint, start }
import ./account { joined, mailed_code, signed_in }
import ./main { admin_settings, play, play_with }
import ./people
import ./reset
import ./roles { Role }

// Returns someone whom the admin has invited, and their account's id.
pub fn invited(name: Str, role: Role = :angler) -> (TestClient, Text) {
  (admin, since) = (signed_in("admin"), checkpoint())
  admin.send(Server.people.invite(name, "{name}@example.com", role))
  anonymous().send(Server.reset.set_password(mailed_code(name, since), "a-password"))
  (signed_in(name), id_of(admin, name))
}

pub fn id_of(staff: TestClient, name: Str) -> Text {
  everyone = staff.send(Server.people.list())
  copy (everyone.first_where(it => it.email == "{name}@example.com") else panic("not listed")).id
}

test "an admin invites an organizer, demotes them, and disables them" with scenarios, test_tabs {
  play(() => {
    (office, since) = (signed_in("admin").open_tab("/account"), checkpoint())
    office.click("People")
    office.type("Their name", "ann")
    office.type("Their email", "ann@example.com")
    office.type("Their role", "organizer")
    office.click("Invite")
    anonymous().send(Server.reset.set_password(mailed_code("ann", since), "a-password"))

    ann = signed_in("ann")
    expect ann.send(Server.people.list()).size == 2
    office.click("Make ann@example.com angler")
    expect ann.send(Server.people.list()) fails e and e.kind is :forbidden
    office.click("Disable ann@example.com")
    expect ann.send(Server.people.list()) fails e and e.kind is :signed_out
  })
}

test "withdrawing an invitation ends its link, and frees the name and the address"
    with scenarios, test_tabs {
  play(() => {
    ((olga, _), since) = (invited("olga", :organizer), checkpoint())
    olga.send(Server.people.invite("ann", "ann@example.com", :angler))
    code = mailed_code("ann", since)
    office = olga.open_tab("/people")
    office.click("Delete ann@example.com")
    expect not office.is_visible("ann (ann@example.com)")
    expect olga.send(Server.people.list()).map(it => copy it.name).sorted() == ["Admin", "olga"]

    expect anonymous().send(Server.reset.set_password(code, "a-password")) fails e
      and e.kind is :invalid
    expect joined("ann").send(Server.account.my_name()) == "ann"
  })
}

test "an invitation can't be withdrawn by an angler or a lower rank, or once it's accepted"
    with scenarios {
  play(() => {
    (admin, (olga, _), (ann, ann_id)) =
      (signed_in("admin"), invited("olga", :organizer), invited("ann"))
    admin.send(Server.people.invite("bo", "bo@example.com", :angler))
    admin.send(Server.people.invite("pat", "pat@example.com", :organizer))
    everyone = admin.send(Server.people.list())

    expect ann.send(Server.people.withdraw(id_of(admin, "bo"))) fails e and e.kind is :forbidden
    expect olga.send(Server.people.withdraw(id_of(admin, "pat"))) fails e and e.kind is :forbidden
    expect admin.send(Server.people.withdraw(ann_id)) fails e and e.code == "in_use"
    expect admin.send(Server.people.list()) == everyone
    expect ann.send(Server.account.my_name()) == "ann"
  })
}

test "when an invitation is withdrawn as it's accepted, just one of the two happens"
    with scenarios {
  play(() => {
    (admin, since) = (signed_in("admin"), checkpoint())
    admin.send(Server.people.invite("ann", "ann@example.com", :angler))
    accepting = Server.reset.set_password(mailed_code("ann", since), "a-password")
    withdrawing = Server.people.withdraw(id_of(admin, "ann"))
    replies = simulate(only: [], () => {
      tasks.map_index(2, i => if i == 0 {
        anonymous().post_call(accepting)
      } else {
        admin.post_call(withdrawing)
      })
    })

    is_accepted = replies[0].status() == 200
    expect (replies[1].status() == 200) != is_accepted
    expect admin.send(Server.people.list()).any(it => it.name == "ann") == is_accepted
  })
}

test "an organizer can't give a role, or change their equals or an admin" with scenarios {
  play(() => {
    ((ann, _), _) = (invited("ann", :organizer), invited("bo", :organizer))
    inviting = Server.people.invite("cy", "cy@example.com", :organizer)
    expect ann.send(inviting) fails e and e.kind is :forbidden
    for person in ann.send(Server.people.list()) {
      expect ann.send(Server.people.set_disabled(person.id, true)) fails e and e.kind is :forbidden
    }
  })
}

test "an admin can disable another, even the first, but not themselves" with scenarios {
  play(() => {
    ((ann, ann_id), first) = (invited("ann", :admin), signed_in("admin"))
    ann.send(Server.people.set_disabled(id_of(ann, "admin"), true))
    expect first.send(Server.people.list()) fails e and e.kind is :signed_out
    expect ann.send(Server.people.set_disabled(ann_id, true)) fails e and e.kind is :forbidden
  })
}

test "an admin who is added at a start doesn't take anyone's name" with scenarios {
  play_with([], () => {
    angler = joined("ADMIN")
    for name in ["olga", "pat"] { start(admin_settings(name)) }
    expect angler.send(Server.account.my_name()) == "ADMIN"
    expect signed_in("olga").send(Server.account.my_name()) == "Admin 2"
    expect signed_in("pat").send(Server.account.my_name()) == "Admin 3"
  })
}
