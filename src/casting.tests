import test_tabs { css }
import server/scenarios { becomes_true }
import ./company { hired, rehearse }
import ./people
import ./routines { Setup }
import ./state { Details }

import ./screens { pick }

with scenarios

test "a dancer sees a routine for as long as they're in its cast" with test_tabs {
  rehearse(it => {
    dancer = hired("cy").client.open_tab("/")
    expect dancer.is_visible("You haven't been cast in a routine yet.")

    tab = it.cleo.open_tab("{it.page}/cast")
    pick(tab, "Add dancers", "cy")
    tab.click("Add to the cast")
    expect tab.texts(css("tbody .name")) == ["ann", "bo", "cy"]
    expect becomes_true(5s, () => dancer.is_visible("Finale"))

    tab.click("Remove cy")
    tab.click("Remove from the cast")
    expect tab.texts(css("tbody .name")) == ["ann", "bo"]
    dancer.visit("{it.page}/cast")
    expect not dancer.is_visible("Finale")
  })
}

test "only the choreographer casts, and nobody is cast twice" {
  rehearse(it => {
    for caller in [it.ash.client, it.ann.client] {
      expect caller.send(Server.casting.add(it.finale, [it.ash.id])) fails e
        and e.kind is :forbidden
      expect caller.send(Server.casting.remove(it.finale, it.bo.id)) fails e
        and e.kind is :forbidden
    }

    it.cleo.send(Server.casting.add(it.finale, [it.ann.id, it.ash.id, it.ash.id]))
    expect it.cleo.send(Server.casting.list(it.finale)).map(member => member.name)
      == ["ann", "ash", "bo"]
  })
}

test "someone who has left the production is in no cast" {
  rehearse(it => {
    waltz =
      it.cleo.send(Server.routines.add(Setup { details: Details { title: "Waltz" }, length: 96 }))
    it.cleo.send(Server.casting.add(waltz, [it.ann.id, it.bo.id]))
    it.cleo.send(Server.people.set_disabled(it.bo.id, true))
    for id in [it.finale, waltz] {
      expect it.cleo.send(Server.casting.list(id)).map(member => member.name) == ["ann"]
    }

    for id in [it.bo.id, "nobody"] {
      expect it.cleo.send(Server.casting.add(it.finale, [id])) fails e
        and e.message.contains("has left")
    }
  })
}

test "all the dancers can be cast at once, which leaves out the staff" with test_tabs {
  rehearse(it => {
    _ = (hired("cy"), hired("di"))
    tab = it.cleo.open_tab("{it.page}/cast")
    tab.click("Choose all the dancers")
    tab.click("Add to the cast")
    expect tab.texts(css("tbody .name")) == ["ann", "bo", "cy", "di"]
  })
}
