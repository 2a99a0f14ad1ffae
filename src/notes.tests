import test_tabs
import server/scenarios { anonymous, checkpoint }
import server/two_worlds
import ./account { mailed_code }
import ./helpers { on_the_water, pry }
import ./main { play }
import ./logbook
import ./anglers
import ./reset

with scenarios

test "an angler keeps a note, which leaves the vouching alone and which nobody else is offered"
    with test_tabs {
  play(() => {
    (admin, ann, bo) = on_the_water()
    id = ann.land("Bass", 15, bo)
    tab = ann.client.open_tab("/derbies/{ann.derby_id}/catches/{id}")
    tab.type("Private note", "Under the sunken birch")
    tab.click("Save note")
    tab.reload()
    expect tab.value("Private note") == "Under the sunken birch" and ann.sees(id).status is :in_bag

    for other in [admin, bo.client] {
      expect not other.open_tab(tab.address()).is_visible("Private note")
      expect other.send(Server.notes.save(ann.derby_id, id, Edit.of("", "Mine now"))) fails e
        and e.kind is :forbidden
    }

    tab.click("Delete")
    tab.click("Delete it")
    expect ann.client.send(Server.notes.mine(ann.derby_id, id)) is none
  })
}

test "neither the partner nor an admin can tell that there's a note" {
  set_time_limit(5m)
  two_worlds.run(play, worlds => {
    (admin, ann, bo) = on_the_water()
    id = ann.land("Bass", 15, bo)
    _ = worlds.secretly(
      owner: ann.client,
      outsiders: [bo.client, admin, anonymous()],
      () => ann.client.post_call(
        Server.notes.save(ann.derby_id, id, Edit.of("", "The sunken birch"))
      ),
    )

    _ = bo.land("Pike", 30, ann)
    for outsider in [bo.client, admin] {
      _ = outsider.send(Server.notes.mine(ann.derby_id, id))
      _ = outsider.send(Server.logbook.one(ann.derby_id, id))
      _ = outsider.send(Server.anglers.one(ann.derby_id, ann.id))
    }

    pry([bo.client, admin, anonymous()], admin, ann, id)
    since = checkpoint()
    anonymous().send(Server.reset.send_link("bo@example.com"))
    anonymous().send(Server.reset.set_password(mailed_code("bo", since), "a-password"))
  })
}
