// When a sign-off screen counts as opened, and what it keeps until it's saved.
import json
import test_tabs { BrowserTab, css }
import server/scenarios { becomes_true, kill, start, wait }
import ../share/counts { Span }
import ./company { Company, rehearse, with_sections }
import ./interruptions { Interruption }
import ./requests
import ./screens { Saver, fill, pick, shown_take_backs, watch }
import ./steps

with scenarios

fn is_refused(tab: BrowserTab) -> Bool {
  tab.has_text(css("body"), "Nothing was saved, because counts 9–16 changed")
}

test "a screen that's opened after a change has no warning, and clears the new steps"
    with test_tabs {
  rehearse(it => {
    it.change(Span(9, 16))
    tab = watch(it, it.ann, Span(1, 16))
    expect tab.count(css(".missed")) == 0
    tab.click("Clear counts 1–16")
    expect it.cleared(it.ann) == [Span(1, 16)]
  })
}

test "a screen that stays open through an outage is refused for a change that it missed"
    with test_tabs {
  rehearse(it => {
    tab = watch(it, it.ann, Span(1, 16))
    lasting = each(2s, 2m)  // The page stops retrying a call after 30 seconds.
    each(Interruption.offline, Interruption.server_down)
      .befall(it, tab, lasting: lasting, () => it.change(Span(9, 16)))
    expect becomes_true(1m, () => tab.count(css(".missed")) == 1)
    wait(2s)
    tab.click("Clear counts 1–16")
    expect is_refused(tab) and it.record(it.ann).rulings.is_empty()

    wait(2s)
    for target in ["Leave those counts out", "Clear counts 1–8"] { tab.click(target) }
    expect it.cleared(it.ann) == [Span(1, 8)]
  })
}

test "signing in again doesn't count as opening the screen again" with test_tabs {
  rehearse(it => {
    tab = watch(it, it.ann, Span(1, 16))
    Interruption.signed_out.befall(it, tab, () => it.change(Span(9, 16)))
    wait(5s)
    tab.click("Clear counts 1–16")
    expect is_refused(tab) and it.record(it.ann).rulings.is_empty()
  })
}

test "a screen still warns of a change after a role is taken away and given back" with test_tabs {
  rehearse(it => {
    it.clear([it.bo], Span(17, 64))
    tab = it.ash.client.open_tab("{it.page}/dancers/{it.bo.id}")
    tab.click("Sign off counts 1–16")
    it.change(Span(5, 8))
    wait(3s)
    Interruption.demoted.befall(it, tab, () => {})
    expect tab.texts(css(".missed li strong")) == ["Counts 5–8"]
    tab.click("Clear counts 1–16")
    expect it.cleared(it.bo) == [Span(17, 64)]
    wait(2s)
    for target in ["Leave those counts out", "Clear counts 1–4, 9–16"] { tab.click(target) }
    expect it.cleared(it.bo) == [Span(1, 4), Span(9, 64)]
  })
}

test "an answer still warns of a take-back after a role is taken away and given back"
    with test_tabs {
  rehearse(it => {
    id = it.ask(it.bo, Span(1, 16))
    tab = it.ash.client.open_tab("{it.page}/dancers/{it.bo.id}")
    tab.click("Check bo on counts 1–16")
    it.take_back(it.bo, Span(5, 8))
    wait(3s)
    Interruption.demoted.befall(it, tab, () => {})
    expect shown_take_backs(tab) == [("bo, counts 5–8", "Lift is unsafe", "Choreographer")]
    tab.click("Clear counts 1–16")
    expect it.cleared(it.bo).is_empty()
    expect it.cleo.send(Server.requests.waiting()).map(request => request.id) == [id]
  })
}

test "a sign-off that's sent again after an outage is refused for a change in between"
    with test_tabs {
  rehearse(it => {
    tab = watch(it, it.ann, Span(1, 16))
    tab.set_network(:offline)
    tab.click("Clear counts 1–16")
    it.change(Span(9, 16))
    if each(true, false) {
      kill()
      start([])
    }

    tab.set_network(:ok)
    expect becomes_true(40s, () => is_refused(tab))
    wait(1m)
    expect it.record(it.ann).rulings.is_empty()
  })
}

test "a sign-off whose reply was lost isn't saved again over a later change" with test_tabs {
  rehearse(it => {
    tab = watch(it, it.ann, Span(1, 16))
    tab.set_network(:lost_reply(1))
    tab.click("Clear counts 1–16")
    expect it.cleared(it.ann) == [Span(1, 16)]
    it.change(Span(9, 16))
    kill()
    start([])
    wait(1m)
    expect it.cleared(it.ann) == [Span(1, 8)] and it.record(it.ann).rulings.size == 1
    expect not is_refused(tab)
  })
}

const reload_or_back = [Interruption.reload_after_hiding, Interruption.back]

test "a reload or Back doesn't count as opening the screen again" with test_tabs {
  rehearse(it => {
    tab = watch(it, it.ann, Span(1, 16))
    each(reload_or_back).befall(it, tab, () => it.change(Span(9, 16)))
    wait(3s)
    tab.click("Clear counts 1–16")
    expect is_refused(tab) and it.record(it.ann).rulings.is_empty()
  })
}

test "a reload or Back keeps the dancers, the ticks and the note" with test_tabs {
  rehearse(it => {
    tab = it.ash.client.open_tab("{it.page}/sign-off?dancer={it.ann.id}&from=1&to=64")
    pick(tab, "Dancers", "bo")
    tab.type("To count", "8")
    tab.click("Count 3")
    tab.type("Note", "Late on three")
    each(reload_or_back).befall(it, tab, () => {})
    wait(3s)
    expect tab.texts(css(".sign-off .primary")) == ["Clear counts 1–2, 4–8"]
    tab.click("Clear counts 1–2, 4–8")
    for dancer in [it.ann, it.bo] {
      expect it.cleared(dancer) == [Span(1, 2), Span(4, 8)]
      expect it.record(dancer).rulings[0].note == "Late on three"
    }
  })
}

test "a sign-off that's been saved or canceled doesn't come back" with test_tabs {
  rehearse(it => {
    tab = it.ash.client.open_tab("{it.page}/sign-off")
    pick(tab, "Dancers", "ann")
    fill(tab, [("From count", "1"), ("To count", "8"), ("Note", "Sharp")])

    tab.click(each("Clear counts 1–8", "Cancel"))
    wait(2s)
    if each(true, false) { tab.back() } else { tab.click("Sign off") }
    expect tab.value("To count") == "" and tab.value("Note") == ""
  })
}

test "one dancer's note and ticks don't turn up on another's screen" with test_tabs {
  rehearse(it => {
    tab = watch(it, it.ann, Span(1, 16))
    tab.click("Count 3")
    tab.type("Note", "Bad knee")
    id = it.ask(it.bo, Span(1, 16))
    tab.visit(each("{it.page}/sign-off?dancer={it.bo.id}&from=1&to=16", "/checks/{id}"))
    expect tab.value("Note") == "" and tab.is_visible("Clear counts 1–16")
  })
}

// A tab may be reloaded after a deploy, so what it keeps is written out here.
test "an unfinished sign-off is read back as it's stored, and misses no change" with test_tabs {
  with_sections(it => {
    it.change(Span(41, 48))
    at = it.cleo.send(Server.steps.changes(it.finale))[0].at.ms()
    screen: Text = "sign-off {it.finale} 0 0 "
    kept = json.fill(
      `{"seen_revision":1,"seen_change":{"revision":1,"at_ms":?},"seen_take_back":"","dancer_ids":[?],"first":1,"last":16,"held_back":[3],"note":"Sharper"}`,
      at,
      it.bo.id,
    )
    tab = if each(true, false) {
      typed_in = watch(it, it.bo, Span(1, 16), is_typed_in: true, note: "Sharper")
      typed_in.click("Count 3")
      expect typed_in.stored(:session, screen) == kept
      typed_in
    } else {
      blank = it.ash.client.open_tab("{it.page}/sign-off")
      blank.store(:session, screen, kept)
      blank
    }

    it.change(Span(5, 8))
    tab.reload()
    expect Saver.sign_off.typed(tab) == ["1", "16", "Sharper"]
    expect tab.texts(css(".missed li strong")) == ["Counts 5–8"]
    tab.click("Clear counts 1–2, 4–16")
    expect tab.has_text(css("body"), "Nothing was saved, because counts 5–8 changed")
    wait(2s)
    for target in ["Leave those counts out", "Clear counts 1–2, 4, 9–16"] { tab.click(target) }
    expect it.cleared(it.bo) == [Span(1, 2), Span(4, 4), Span(9, 16)]
  })
}

test "a screen that an earlier build kept has to start again if it's ahead of the routine"
    with test_tabs {
  rehearse(it => {
    it.change(Span(9, 16))
    id = it.ask(it.ann, Span(1, 16))
    tab = it.ash.client.open_tab("/checks/{id}")
    tab.store(:session, "answer {id}", `{"seen_revision": 2}`)
    tab.reload()
    tab.click("Clear counts 1–16")
    expect tab.has_text(css("body"), "This screen doesn't match the saved routine.")
    expect it.record(it.ann).rulings.is_empty()
    wait(2s)
    for target in ["Start again", "Clear counts 1–16"] { tab.click(target) }
    expect it.cleared(it.ann) == [Span(1, 16)]
  })
}

// ## Every way of being interrupted

type Work = only_watching | unticking | writing | starting_again

test "however a sign-off is interrupted, it keeps what was entered, and is refused for new steps"
    with test_tabs {
  set_time_limit(5m)
  check_interruptions(:change)
}

test "however a sign-off is interrupted, it's refused for a take-back" with test_tabs {
  set_time_limit(5m)
  check_interruptions(:take_back)
}

table Setback | start_again: Str                 | reason: Str {
  change      | "Start again with the new steps" | "counts 7–8 changed"
  take_back   | "Start again"                    | "ann had counts 7–8 taken back"
}

fn Setback.strike(self, company: Company, span: Span) {
  match self {
    :change => company.change(span)
    :take_back => company.take_back(company.ann, span)
  }
}

fn check_interruptions(setback: Setback) {
  rehearse(it => {
    it.resize_to(8)
    _ = it.ask(it.ann, Span(1, 8))
    link = each("Check ann on counts 1–8", "Sign off counts 1–8")
    ways: List<Interruption> = [
      :hidden,
      :offline,
      :restart_while_offline,
      :reload_after_hiding,
      :back,
      :forward,
      :link(link),
    ]
    (way, work) = (each(ways), each(Work.all))
    tab = it.ash.client.open_tab("{it.page}/dancers/{it.ann.id}")
    tab.click(link)
    (first, note) =
      (if work is :unticking { 2 } else { 1 }, if work is :writing { "Sharp" } else { "" })
    match work {
      :only_watching => {}
      :unticking => tab.click("Count 1")
      :writing => tab.type("Note", note)
      :starting_again => {
        setback.strike(it, Span(1, 4))
        wait(3s)
        tab.click(setback.start_again)
      }
    }

    way.befall(it, tab, () => {
      setback.strike(it, Span(7, 8))
      wait(3s)
    })

    wait(10s)
    expect tab.value("Note") == note and not tab.has_text(css("body"), "You had typed")
    tab.click("Clear counts {first}–8")
    if way is :link(_) and work is :only_watching | :starting_again {
      // There was nothing to go back to, so the link has opened the screen anew.
      expect it.cleared(it.ann) == [Span(1, 8)]
      return
    }

    expect tab.has_text(css("body"), "Nothing was saved, because {setback.reason}")
    wait(2s)
    for target in ["Leave those counts out", "Clear counts {first}–6"] { tab.click(target) }
    signed = it.record(it.ann).rulings.filter(ruling => ruling.verdict is :signed_off)
    expect signed.map(ruling => (ruling.spans, ruling.note)) == [([Span(first, 6)], note)]
  })
}

type Unchosen = Interruption where it is :demoted | :signed_out | :offline | :server_down | :hidden

test "whatever befalls a screen that nobody leaves, it's the same screen" (
  ways: [Unchosen; 3],
  setback: Setback,
  is_answer: Bool,
  has_storage: Bool,
) with test_tabs {
  set_time_limit(5m)
  rehearse(it => {
    it.resize_to(8)
    _ = it.ask(it.ann, Span(1, 8))
    tab = it.ash.client.open_tab("{it.page}/dancers/{it.ann.id}")
    tab.set_storage_full(not has_storage)
    tab.click(if is_answer { "Check ann on counts 1–8" } else { "Sign off counts 1–8" })
    setback.strike(it, Span(7, 8))
    for way in ways {
      way.befall(it, tab, lasting: if way is :offline | :hidden { 1m } else { 0s }, () => {})
      wait(40s)
      expect becomes_true(1m, () => tab.count(css(".missed")) == 1)
    }

    wait(2s)
    tab.click("Clear counts 1–8")
    expect tab.has_text(css("body"), "Nothing was saved, because {setback.reason}")
    expect it.cleared(it.ann).is_empty()
  })
}
