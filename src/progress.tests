import test_tabs { css }
import server/scenarios { anonymous, becomes_true }
import ./account { sign_in_by_form }
import ./casting
import ./company { hired, passing, rehearse }
import ./sign_offs { SignOff }

with scenarios

test "a dancer's sheet and gaps follow their sign-offs and the changes" with test_tabs {
  rehearse(it => {
    it.add_section("Chorus", 13)
    it.clear([it.bo], Span(1, 64))
    tab = it.ann.client.open_tab("/")
    tab.click("Finale")
    expect tab.texts(css(".gaps strong")) == ["Counts 1–64"] and tab.count(css(".count")) == 64

    // The chorus starts halfway through the second phrase, and begins a fresh one.
    expect tab.texts(css(".phrase-number")) == ["1", "2", "1", "2", "3", "4", "5", "6", "7"]
    expect tab.texts(css(".phrase:first-child .beats > :first-child")) == ["1", "13"]

    it.clear([it.ann], Span(3, 9))
    it.change(Span(8, 12))
    expect becomes_true(5s, () => tab.is_visible("You're cleared on 5 of 64 counts"))
    expect tab.texts(css(".count.cleared")) == ["3", "4", "5", "6", "7"]
    expect tab.texts(css(".count.changed")) == ["8", "9"]
    expect tab.texts(css(".gaps strong")) == ["Counts 1–2", "Counts 8–64"]
    expect tab.texts(css(".gaps small"))
      == ["2 counts", "57 counts · Chorus", "New steps on counts 8–9"]
  })
}

test "a dancer reads what was decided about them, newest first" with test_tabs {
  rehearse(it => {
    partly = SignOff { ..passing(Span(1, 16), 0, note: "Late on the turn"), passed: [Span(1, 12)] }
    it.ash.client.send(Server.sign_offs.give(it.finale, [it.ann.id], partly))
    office = it.cleo.open_tab("{it.page}/dancers/{it.ann.id}")
    office.click("Take back clearance")
    office.type("From count", "11")
    office.type("To count", "12")
    office.click("Take it back")
    expect office.is_visible("ann is cleared on 10 of 64 counts")

    tab = it.ann.client.open_tab("{it.page}/dancers/{it.ann.id}")
    expect tab.texts(css(".rulings strong"))
      == ["Took back counts 11–12", "Cleared counts 1–12 out of 1–16"]
    expect tab.is_visible("Late on the turn") and not tab.is_visible("Take back clearance")
  })
}

test "a dancer can't read another's record" {
  rehearse(it => {
    expect it.bo.client.send(Server.progress.of_dancer(it.finale, it.ann.id)) fails e
      and e.kind is :forbidden
  })
}

// ## A routine's plain address

test "a dancer who follows a routine's plain address gets their own counts" with test_tabs {
  rehearse(it => {
    it.clear([it.ann], Span(1, 8))
    tab = it.ann.client.open_tab(it.page)
    expect tab.is_visible("You're cleared on 8 of 64 counts")
    expect tab.texts(css(".gaps strong")) == ["Counts 9–64"]
  })
}

test "Back from those counts doesn't lead straight to them again" with test_tabs {
  rehearse(it => {
    tab = it.ann.client.open_tab("/account")
    tab.visit(it.page)
    expect tab.address() == "{it.page}/dancers/{it.ann.id}"
    tab.back()
    expect tab.address() == "/account"
  })
}

type Arrival = opening | signing_in

test "whoever follows a link that staff have sent gets the screen that's meant for them"
    with test_tabs {
  set_time_limit(2m)
  rehearse(it => {
    (cy, di) = (hired("cy"), hired("di", :assistant))
    it.cleo.send(Server.casting.add(it.finale, [di.id]))
    (name, member, heading) = each(
      ("ann", it.ann, "You're cleared on 0 of 64 counts"),
      ("cy", cy, "There's no such routine, or you aren't in its cast."),
      ("ash", it.ash, "Who has what"),
      ("di", di, "Who has what"),
    )

    // The Shots screen keeps what the shot needs in its address.
    link = each("{it.page}", "{it.page}?needed=1")
    arrival = each(Arrival.all)
    tab = (if arrival is :opening { member.client } else { anonymous() }).open_tab(link)
    if arrival is :signing_in { sign_in_by_form(tab, name, "a-password") }
    expect tab.is_visible(heading) and not tab.has_text(css("body"), "only for assistants")
  })
}
