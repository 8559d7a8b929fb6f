import test_tabs { css }
import server/scenarios { becomes_true }
import ../share/counts { Span }
import ../share/renumbering { putting_in }
import ./account { signed_in }
import ./company { hired, rehearse, with_sections }
import ./people
import ./routines { Setup }
import ./screens { pick }
import ./state { Details }

with scenarios

test "a dancer sees a routine for as long as they're in its cast" with test_tabs {
  rehearse(it => {
    dancer = hired("cy").client.open_tab("/")
    expect dancer.is_visible("You haven't been cast in a routine yet.")

    tab = it.cleo.open_tab("{it.page}/cast")
    pick(tab, "Add dancers", "cy")
    tab.click("Add to the cast")
    expect tab.texts(css("tbody .name")) == ["ann", "bo", "cy"]
    expect becomes_true(5s, () => dancer.is_visible("Finale"))

    tab.click("Remove cy")
    tab.click("Remove from the cast")
    expect tab.texts(css("tbody .name")) == ["ann", "bo"]
    dancer.visit("{it.page}/cast")
    expect not dancer.is_visible("Finale")
  })
}

test "only the choreographer casts, and nobody is cast twice" {
  rehearse(it => {
    for caller in [it.ash.client, it.ann.client] {
      expect caller.send(Server.casting.add(it.finale, [it.ash.id])) fails e
        and e.kind is :forbidden
      expect caller.send(Server.casting.remove(it.finale, it.bo.id)) fails e
        and e.kind is :forbidden
    }

    it.cleo.send(Server.casting.add(it.finale, [it.ann.id, it.ash.id, it.ash.id]))
    expect it.cleo.send(Server.casting.list(it.finale)).map(member => member.name)
      == ["ann", "ash", "bo"]
  })
}

test "someone who has left the production is in no cast" {
  rehearse(it => {
    waltz =
      it.cleo.send(Server.routines.add(Setup { details: Details { title: "Waltz" }, length: 96 }))
    it.cleo.send(Server.casting.add(waltz, [it.ann.id, it.bo.id]))
    it.cleo.send(Server.people.set_disabled(it.bo.id, true))
    for id in [it.finale, waltz] {
      expect it.cleo.send(Server.casting.list(id)).map(member => member.name) == ["ann"]
    }

    for id in [it.bo.id, "nobody"] {
      expect it.cleo.send(Server.casting.add(it.finale, [id])) fails e
        and e.message.contains("has left")
    }
  })
}

test "a dancer who is enabled and cast again finds all that happened meanwhile" with test_tabs {
  with_sections(it => {
    it.clear([it.ann], Span(1, 64))
    it.cleo.send(Server.people.set_disabled(it.ann.id, true))
    it.change(Span(9, 16))
    it.recut(putting_in(8, after: 32))
    it.cleo.send(Server.people.set_disabled(it.ann.id, false))
    expect it.cleo.send(Server.casting.list(it.finale)).map(member => member.name) == ["bo"]

    it.cleo.send(Server.casting.add(it.finale, [it.ann.id]))
    tab = signed_in("ann").open_tab(it.page)
    expect tab.texts(css(".gaps :is(strong, .warning)"))
      == ["Counts 9–16", "New steps on counts 9–16", "Counts 33–40"]
    expect tab.texts(css(".rulings .moved")) == ["Now counts 1–32, 41–72"]
  })
}

test "all the dancers can be cast at once, which leaves out the staff" with test_tabs {
  rehearse(it => {
    _ = (hired("cy"), hired("di"))
    tab = it.cleo.open_tab("{it.page}/cast")
    tab.click("Choose all the dancers")
    tab.click("Add to the cast")
    expect tab.texts(css("tbody .name")) == ["ann", "bo", "cy", "di"]
  })
}
