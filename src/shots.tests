import calls { Edit }
import test_tabs { BrowserTab, css }
import server/scenarios { becomes_true, wait }
import ./casting
import ./company { Company, Member, hired, rehearse, with_sections }
import ./people
import ./screens { cleo_opens, pick }

with scenarios

// Two dancers are cleared on each count up to 48, but it's never the same two for more than 32.
// Returns the third dancer, Cy.
fn stagger(company: Company) -> Member {
  cy = hired("cy")
  company.cleo.send(Server.casting.add(company.finale, [cy.id]))
  company.clear([company.ann], Span(1, 48))
  company.clear([company.bo], Span(1, 20))
  company.clear([cy], Span(17, 56))
  cy
}

fn shows(tab: BrowserTab, answer: Str, names: [Text]) -> Bool {
  becomes_true(
    5s,
    () => tab.texts(css(".answer")) == [answer] and tab.texts(css(".performers .name")) == names,
  )
}

test "the stretch follows the number of dancers, and then a change" with test_tabs {
  rehearse(it => {
    _ = stagger(it)
    tab = it.cleo.open_tab(it.page)
    expect shows(tab, "Counts 17–20", ["ann", "bo", "cy"])
    expect tab.texts(css(".trade-offs strong")) == ["3 dancers", "2 dancers", "1 dancer"]
    expect tab.texts(css(".trade-offs small"))
      == ["4 counts, 17–20", "32 counts, 17–48", "48 counts, 1–48"]

    tab.type("Dancers needed", "4")
    expect shows(tab, "None yet", []) and tab.is_visible("The cast has 3 dancers in today.")
    tab.click(css(".trade-offs button", showing: "2 dancers"))
    expect shows(tab, "Counts 17–48", ["ann", "cy"])
      and tab.is_visible("32 counts · 4 eights · 0:16")
    expect tab.texts(css(".limit"))
      == ["Not cleared on count 16: cy", "Not cleared on count 49: ann"]

    it.change(Span(30, 31))
    expect shows(tab, "Counts 1–20", ["ann", "bo"])
  })
}

test "the chart puts each bar and the frame at its counts" with test_tabs {
  rehearse(it => {
    it.clear([it.bo], Span(17, 64))
    it.change(Span(49, 64))
    tab = it.cleo.open_tab("{it.page}?needed=1")
    track = tab.bounding_boxes(css(".track"))[1]
    for (bar, start, length) in [
      (".track .cleared", 16, 32), (".track .changed", 48, 16), (".frame", 16, 32),
    ] {
      box = tab.bounding_box(css(bar))
      expect ((box.x - track.x) * 64.0 / track.width).round() == F64(start)
      expect (box.width * 64.0 / track.width).round() == F64(length) and box.overlaps(track)
    }
  })
}

test "the chart is in order of name, whatever the case or the accents" {
  rehearse(it => {
    (zed, emi) = (hired("zed"), hired("emi"))
    _ = it.cleo.send(Server.people.rename(zed.id, Edit.of("zed", "Zed")))
    _ = it.cleo.send(Server.people.rename(emi.id, Edit.of("emi", "Émi")))
    it.cleo.send(Server.casting.add(it.finale, [zed.id, emi.id]))
    rows = it.cleo.send(Server.shots.plan(it.finale, Shot {})).rows
    expect rows.map(row => row.name) == ["ann", "bo", "Émi", "Zed"]
  })
}

test "a shot can be held to a lead and a section" with test_tabs {
  rehearse(it => {
    _ = stagger(it)
    it.add_section("Chorus", 9)
    tab = it.cleo.open_tab("{it.page}?needed=2")
    pick(tab, "Must include", "bo")
    expect shows(tab, "Counts 1–20", ["ann", "bo"])
    tab.type("Within", "Chorus")
    expect shows(tab, "Counts 9–20", ["ann", "bo"])
    it.cleo.send(Server.casting.remove(it.finale, it.bo.id))
    expect shows(tab, "None yet", [])
      and tab.is_visible("Someone that it must include has left the cast.")
  })
}

test "a shot whose section has gone is planned over the whole routine" with test_tabs {
  with_sections(it => {
    it.clear([it.ann], Span(1, 64))
    for span in [Span(1, 24), Span(41, 56)] { it.clear([it.bo], span) }
    tab = it.cleo.open_tab("{it.page}?needed=2")
    tab.type("Within", "Chorus")
    expect shows(tab, "Counts 41–56", ["ann", "bo"])
    cleo_opens(it, "Remove Chorus").click("Remove section")
    expect shows(it.cleo.open_tab(tab.address()), "Counts 1–24", ["ann", "bo"])
  })
}

test "two dancers with one name are still two dancers" with test_tabs {
  with_sections(it => {
    it.clear([it.ann], Span(1, 32))
    it.clear([it.bo], Span(17, 56))
    _ = it.cleo.send(Server.people.rename(it.bo.id, Edit.of("bo", "ann")))
    expect shows(it.cleo.open_tab("{it.page}?needed=2"), "Counts 17–32", ["ann", "ann"])
    expect shows(it.cleo.open_tab("{it.page}?needed=1"), "Counts 17–56", ["ann"])
  })
}

test "a dancer isn't counted while they're out" with test_tabs {
  rehearse(it => {
    cy = stagger(it)
    cy.client.send(Server.absences.mark_out(cy.id, Clock.now() + 1m))
    tab = it.cleo.open_tab("{it.page}?needed=2")
    expect shows(tab, "Counts 1–20", ["ann", "bo"])
    wait(1m)
    expect shows(tab, "Counts 17–48", ["ann", "cy"])
  })
}

test "there's no stretch when everyone is out, and a dancer can't ask for one" {
  rehearse(it => {
    it.clear([it.ann, it.bo], Span(1, 64))
    for dancer in [it.ann, it.bo] {
      it.cleo.send(Server.absences.mark_out(dancer.id, Clock.now() + 1h))
    }

    planning = Server.shots.plan(it.finale, Shot {})
    expect it.cleo.send(planning).span is none
    expect it.ann.client.send(planning) fails e and e.kind is :forbidden
  })
}
