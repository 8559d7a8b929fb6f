import tasks
import test_tabs { css }
import server/scenarios { anonymous, becomes_true, kill, start, wait }
import ./absences
import ./casting
import ./company { hired, passing, rehearse }
import ./screens { pick }
import ./steps

with scenarios

test "a change removes everyone's clearance on its counts, and no more" {
  rehearse(it => {
    it.clear([it.ann, it.bo], Span(1, 32))
    it.change(Span(9, 16))
    kill()
    start([])
    for dancer in [it.ann, it.bo] { expect it.cleared(dancer) == [Span(1, 8), Span(17, 32)] }
  })
}

test "a late sign-off is refused whole if it shares even one count with a change" {
  rehearse(it => {
    it.change(Span(16, 24))
    it.change(Span(60, 64))
    late = Server.sign_offs.give(it.finale, [it.ann.id], passing(Span(1, 16), 0))
    expect it.ash.client.send(late) fails e
      and e.message
        == "Nothing was saved, because counts 16–24 changed after you opened this screen."
    expect it.cleared(it.ann).is_empty()

    around = SignOff { ..passing(Span(1, 32), 0), passed: [Span(1, 15), Span(25, 32)] }
    it.ash.client.send(Server.sign_offs.give(it.finale, [it.ann.id], around))
    expect it.cleared(it.ann) == around.passed
  })
}

test "whichever of a sign-off and a change comes first, the changed counts aren't cleared" {
  rehearse(it => {
    simulate(only: [], () => {
      replies = tasks.map_index(2, i => {
        if i == 0 {
          it.ash.client.post_call(
            Server.sign_offs.give(it.finale, [it.ann.id], passing(Span(1, 16), 0))
          )
        } else {
          it.cleo.post_call(Server.steps.change(it.finale, Span(9, 16), ""))
        }
      })

      expected: List<Span> = if replies[0].status() == 200 { [Span(1, 8)] } else { [] }
      expect replies[1].status() == 200 and it.cleared(it.ann) == expected
    })
  })
}

test "a sign-off is saved once, even if the server crashes or its disk fails" {
  rehearse(it => {
    same_call = it.ash.client.with_header("idempotency-key", "first")
    giving = Server.sign_offs.give(it.finale, [it.ann.id], passing(Span(1, 16), 0))
    _ = simulate(() => same_call.post_call(giving))
    same_call.send(giving)
    expect it.record(it.ann).rulings.size == 1
  })
}

test "counts that are cut and added again come back with no clearance" {
  rehearse(it => {
    it.clear([it.ann], Span(1, 64))
    it.resize_to(48)
    it.resize_to(64)
    expect it.cleared(it.ann) == [Span(1, 48)]
  })
}

test "a change reaches a dancer who is out of the cast at the time" {
  rehearse(it => {
    it.clear([it.ann], Span(1, 64))
    it.cleo.send(Server.casting.remove(it.finale, it.ann.id))
    it.change(Span(1, 8))
    it.cleo.send(Server.casting.add(it.finale, [it.ann.id]))
    expect it.cleared(it.ann) == [Span(9, 64)]
  })
}

test "only staff sign off, and a group with a mistake in it isn't saved at all" {
  rehearse(it => {
    it.cleo.send(Server.casting.add(it.finale, [it.ash.id]))
    (ann, opening) = (it.ann.id, passing(Span(1, 8), 0))
    giving = Server.sign_offs.give(it.finale, [ann], opening)
    expect it.bo.client.send(giving) fails e and e.kind is :forbidden
    expect anonymous().send(giving) fails e and e.kind is :signed_out

    mistakes: List<(List<Text>, SignOff, Text)> = [
      ([ann, it.ash.id], opening, "Someone else has to rule on your own dancing."),
      ([ann, hired("cy").id], opening, "cy isn't in this routine's cast."),
      ([], opening, "Choose at least one dancer."),
      ([ann], passing(Span(60, 65), 0), "Finale ends at count 64."),
      ([ann], passing(Span(1, 8), 1), "This screen doesn't match the saved routine. Reload it."),
    ]
    for (ids, sign_off, message) in mistakes {
      expect it.ash.client.send(Server.sign_offs.give(it.finale, ids, sign_off)) fails e
        and e.message == message
    }

    expect it.record(it.ann).rulings.is_empty()
  })
}

// ## Through the page

test "an assistant clears a group on the counts that they leave ticked" with test_tabs {
  rehearse(it => {
    tab = it.ash.client.open_tab("{it.page}/sign-off")
    for name in ["ann", "bo"] { pick(tab, "Dancers", name) }
    tab.type("From count", "5")
    tab.type("To count", "24")
    for target in ["Phrase 2, counts 9–16", "Count 16", "Count 23"] { tab.click(target) }
    expect tab.texts(css(".count.not-cleared")) == ["9", "10", "11", "12", "13", "14", "15", "23"]
    tab.set_network(each(:ok, :lost_reply(1)))
    tab.click("Clear counts 5–8, 16–22, 24")
    wait(40s)
    for dancer in [it.ann, it.bo] {
      expect it.cleared(dancer) == [Span(5, 8), Span(16, 22), Span(24, 24)]
      expect it.record(dancer).rulings.size == 1
    }
  })
}

test "a screen that was open before a change is refused, even once it shows the change"
    with test_tabs {
  rehearse(it => {
    tab = it.ash.client.open_tab("{it.page}/dancers/{it.ann.id}")
    tab.click("Sign off counts 1–64")
    it.change(Span(9, 16))
    expect becomes_true(
      5s,
      () => tab.is_visible("The steps have changed since you opened this screen."),
    )
    for _ in 0..2 {
      wait(2s)
      tab.click("Clear counts 1–64")
      expect tab.has_text(css("body"), "Nothing was saved, because counts 9–16 changed")
      expect it.cleared(it.ann).is_empty()
    }

    wait(2s)
    if each(true, false) {
      tab.click("Leave those counts out")
      tab.click("Clear counts 1–8, 17–64")
      expect it.cleared(it.ann) == [Span(1, 8), Span(17, 64)]
    } else {
      tab.click("Start again with the new steps")
      tab.click("Clear counts 1–64")
      expect it.cleared(it.ann) == [Span(1, 64)]
    }
  })
}

test "a change elsewhere doesn't get in an open screen's way" with test_tabs {
  rehearse(it => {
    tab = it.ash.client.open_tab("{it.page}/sign-off?dancer={it.ann.id}&from=1&to=8")
    it.change(Span(9, 16))
    wait(3s)
    expect tab.count(css(".missed")) == 0
    tab.click("Clear counts 1–8")
    expect it.cleared(it.ann) == [Span(1, 8)]
  })
}

test "everyone who is in today is cleared on a section in three presses" with test_tabs {
  rehearse(it => {
    it.add_section("Chorus", 33)
    it.cleo.send(Server.absences.mark_out(it.bo.id, Clock.now() + 1h))
    it.cleo.send(Server.casting.add(it.finale, [it.ash.id]))
    tab = it.ash.client.open_tab("{it.page}/sign-off")
    for target in ["Everyone in today", "Chorus", "Clear counts 33–64"] { tab.click(target) }
    expect it.cleared(it.ann) == [Span(33, 64)]
    expect it.cleared(it.bo).is_empty() and it.cleared(it.ash).is_empty()
  })
}
