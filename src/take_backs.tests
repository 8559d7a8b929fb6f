import tasks
import test_tabs { BrowserTab, css }
import server/scenarios { wait }
import ./casting
import ./company { passing, rehearse }
import ./requests
import ./screens { pick, shown_take_backs, watch }
import ./sign_offs

with scenarios

test "clearance is taken back from just one dancer, who can earn it again" {
  rehearse(it => {
    it.clear([it.ann, it.bo], Span(1, 16))
    it.ash.client.send(Server.take_backs.make(it.finale, it.ann.id, Span(5, 16), ""))
    it.clear([it.ann], Span(13, 16))
    expect it.cleared(it.ann) == [Span(1, 4), Span(13, 16)] and it.cleared(it.bo) == [Span(1, 16)]
  })
}

// ## Take-backs that come while a screen is open

fn is_refused_for_ann(tab: BrowserTab, taken: Span) -> Bool {
  tab.has_text(
    css("body"),
    "Nothing was saved, because ann had counts {taken.numbers()} taken back after you opened this screen.",
  )
}

test "a sign-off is refused whole for a take-back, until its counts are left out" with test_tabs {
  rehearse(it => {
    it.clear([it.ann], Span(1, 16))
    tab = it.ash.client.open_tab(
      "{it.page}/sign-off?dancer={it.ann.id}&dancer={it.bo.id}&from=1&to=32"
    )
    it.take_back(it.ann, Span(9, 16))
    wait(3s)
    for is_reloaded in [false, true] {
      if is_reloaded { tab.reload() }
      expect shown_take_backs(tab) == [("ann, counts 9–16", "Lift is unsafe", "Choreographer")]
      tab.click("Clear counts 1–32")
      expect it.cleared(it.ann) == [Span(1, 8)] and it.cleared(it.bo).is_empty()
      expect is_refused_for_ann(tab, Span(9, 16))
    }

    wait(2s)
    for target in ["Leave those counts out", "Clear counts 1–8, 17–32"] { tab.click(target) }
    for dancer in [it.ann, it.bo] { expect it.cleared(dancer) == [Span(1, 8), Span(17, 32)] }
  })
}

test "an answer is refused for counts taken back that weren't cleared, until it's started again"
    with test_tabs {
  rehearse(it => {
    tab = it.ash.client.open_tab("/checks/{it.ask(it.ann, Span(1, 16))}")
    it.take_back(it.ann, Span(16, 20))
    wait(3s)
    expect shown_take_backs(tab) == [("ann, counts 16–20", "Lift is unsafe", "Choreographer")]
    tab.click("Clear counts 1–16")
    expect it.cleared(it.ann).is_empty() and is_refused_for_ann(tab, Span(16, 20))
    expect it.cleo.send(Server.requests.waiting()).size == 1

    wait(2s)
    for target in ["Start again", "Clear counts 1–16"] { tab.click(target) }
    expect it.cleared(it.ann) == [Span(1, 16)]
      and it.cleo.send(Server.requests.waiting()).is_empty()
  })
}

test "another dancer's take-back, or one on other counts, stops nothing" with test_tabs {
  rehearse(it => {
    id = it.ask(it.bo, Span(1, 16))
    tab = it.ash.client.open_tab(
      each("{it.page}/sign-off?dancer={it.bo.id}&from=1&to=16", "/checks/{id}")
    )
    sheet = it.bo.client.open_tab("{it.page}/dancers/{it.bo.id}")
    it.cleo.send(Server.take_backs.make(it.finale, it.ann.id, Span(1, 16), "Bad knee"))
    anns = it.cleo.send(Server.take_backs.list(it.finale))[0].id
    it.take_back(it.bo, Span(17, 24))
    wait(3s)
    expect tab.count(css(".missed")) == 0
    tab.click("Clear counts 1–16")
    expect it.cleared(it.bo) == [Span(1, 16)]

    wait(3s)
    expect sheet.texts(css(".rulings strong")) == ["Cleared counts 1–16", "Took back counts 17–24"]
    expect not sheet.received_text().contains(each("Bad knee", anns, it.ann.id))
  })
}

test "adding a dancer to an open screen doesn't get around their take-back" with test_tabs {
  rehearse(it => {
    tab = it.ash.client.open_tab("{it.page}/sign-off?dancer={it.bo.id}&from=1&to=16")
    it.take_back(it.ann, Span(9, 16))
    wait(3s)
    pick(tab, "Dancers", "ann")
    expect shown_take_backs(tab).size == 1
    tab.click("Clear counts 1–16")
    expect is_refused_for_ann(tab, Span(9, 16)) and it.cleared(it.bo).is_empty()
  })
}

test "a take-back from before a screen opened stops nothing, even if its dancer was out of the cast"
    with test_tabs {
  rehearse(it => {
    it.take_back(it.ann, Span(9, 16))
    it.cleo.send(Server.casting.remove(it.finale, it.ann.id))
    tab = it.ash.client.open_tab("{it.page}/sign-off?from=1&to=16")
    it.cleo.send(Server.casting.add(it.finale, [it.ann.id]))
    wait(3s)
    pick(tab, "Dancers", "ann")
    expect tab.count(css(".missed")) == 0
    tab.click("Clear counts 1–16")
    expect it.cleared(it.ann) == [Span(1, 16)]
  })
}

test "a screen that has missed both a change and a take-back deals with them together"
    with test_tabs {
  rehearse(it => {
    tab = watch(it, it.ann, Span(1, 16))
    it.change(Span(1, 4))
    it.take_back(it.ann, Span(13, 16))
    wait(3s)
    expect tab.texts(css(".missed li strong")) == ["Counts 1–4", "ann, counts 13–16"]
    (choice, span) =
      each(("Leave those counts out", Span(5, 12)), ("Start again with the new steps", Span(1, 16)))
    for target in [choice, "Clear counts {span.numbers()}"] { tab.click(target) }
    expect it.cleared(it.ann) == [span]
  })
}

test "whichever of a sign-off and a take-back comes first, those counts end up taken back" {
  rehearse(it => {
    giving = Server.sign_offs.give(it.finale, [it.ann.id], passing(Span(1, 16), 0))
    taking = Server.take_backs.make(it.finale, it.ann.id, Span(9, 16), "")
    simulate(only: [], () => {
      replies = tasks.map_index(2, i => {
        if i == 0 { it.ash.client.post_call(giving) } else { it.cleo.post_call(taking) }
      })

      expected: List<Span> = if replies[0].status() == 200 { [Span(1, 8)] } else { [] }
      expect replies[1].status() == 200 and it.cleared(it.ann) == expected
    })
  })
}
