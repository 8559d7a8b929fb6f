import test_tabs { BrowserTab, css }
import server/scenarios { wait }
import ./company { Company, rehearse }

with scenarios

test "each section runs until the next one starts" with test_tabs {
  rehearse(it => {
    tab = it.cleo.open_tab("{it.page}/steps")
    for (name, first) in [("Chorus", "33"), ("Verse", "1"), ("Bridge", "33")] {
      tab.click("Add section")
      tab.type("Name", name)
      tab.type("Starts at count", first)
      tab.click("Save")
    }

    expect tab.is_visible("Chorus already starts at count 33.")
    tab.type("Starts at count", "25")
    tab.click("Save")
    expect tab.texts(css(".sections strong")) == ["Verse", "Bridge", "Chorus"]
    expect tab.texts(css(".sections small")) == ["Counts 1–24", "Counts 25–32", "Counts 33–64"]

    tab.click("Edit Chorus")
    tab.type("Starts at count", "41")
    tab.click("Save")
    tab.click("Remove Bridge")
    tab.click("Remove section")
    expect tab.texts(css(".sections small")) == ["Counts 1–40", "Counts 41–64"]
  })
}

test "a section is hidden while its counts are cut" {
  rehearse(it => {
    it.add_section("Bows", 57)
    it.resize_to(56)
    expect it.outline().sections.is_empty()
    it.resize_to(57)
    expect it.outline().sections.map(found => found.span) == [Span(57, 57)]
  })
}

// ## Rewriting a description

// Ann is cleared on all of Finale, whose chorus starts at 33. Returns Cleo's screen.
fn set_chorus(company: Company) -> BrowserTab {
  chorus = Section { name: "Chorus", first: 33, steps: "Box step" }
  company.cleo.send(Server.sections.add(company.finale, chorus))
  company.clear([company.ann], Span(1, 64))
  company.cleo.open_tab("{company.page}/steps")
}

fn descriptions(company: Company) -> List<Text> {
  company.outline().sections.map(it => Text(it.section.steps))
}

fn rewrite(tab: BrowserTab, description: Str) {
  wait(2s)
  tab.click("Edit Chorus")
  tab.type("The steps", description)
}

test "a description isn't rewritten until the choreographer says whether the steps changed"
    with test_tabs {
  rehearse(it => {
    tab = set_chorus(it)
    rewrite(tab, "Box steps")
    tab.click("Save")
    expect descriptions(it) == ["Box step"]
    for target in ["Only the wording changed", "Save"] { tab.click(target) }
    expect descriptions(it) == ["Box steps"] and it.cleared(it.ann) == [Span(1, 64)]
    expect tab.count(css(".changes li")) == 0

    assistant = it.ash.client.open_tab("{it.page}/sign-off?dancer={it.bo.id}&from=33&to=48")
    rewrite(tab, "Double pirouette")
    expect not tab.is_checked(each("Only the wording changed", "The steps changed"))
    tab.click("The steps changed")
    expect (tab.value("From count"), tab.value("To count")) == ("33", "64")
    for (field, text) in [("From count", "41"), ("To count", "65"), ("What changed", "Turns")] {
      tab.type(field, text)
    }

    tab.click("Save")
    expect tab.has_text(css("dialog"), "Finale ends at count 64.")
    expect descriptions(it) == ["Box steps"] and it.cleared(it.ann) == [Span(1, 64)]

    tab.type("To count", "48")
    tab.click("Save")
    expect descriptions(it) == ["Double pirouette"]
    expect tab.texts(css(".changes :is(strong, .note)")) == ["Counts 41–48", "Turns"]
    expect it.cleared(it.ann) == [Span(1, 40), Span(49, 64)]

    wait(3s)
    assistant.click("Clear counts 33–48")
    expect assistant.has_text(css("body"), "Nothing was saved, because counts 41–48 changed")
    expect it.cleared(it.bo).is_empty()
  })
}

test "an edit that leaves the description as it was asks nothing, and leaves clearance alone"
    with test_tabs {
  rehearse(it => {
    tab = set_chorus(it)
    rewrite(tab, "Double pirouette")
    tab.click("The steps changed")
    for (field, text) in [
      ("The steps", "Box step"), ("Name", "Refrain"), ("Starts at count", "25"),
    ] {
      tab.type(field, text)
    }

    expect not tab.is_visible("The steps changed")
    tab.click("Save")
    expect tab.texts(css(".sections :is(strong, small)")) == ["Refrain", "Counts 25–64"]
    expect it.cleared(it.ann) == [Span(1, 64)]
  })
}

test "a choice that was abandoned isn't made for the next edit" with test_tabs {
  rehearse(it => {
    tab = set_chorus(it)
    rewrite(tab, "Box steps")
    tab.click("Only the wording changed")
    if each(true, false) { tab.click("Cancel") } else { tab.reload() }
    rewrite(tab, each("Double pirouette", ""))
    tab.click("Save")
    expect descriptions(it) == ["Box step"]
  })
}

test "the suggested counts follow the section's new start, and not someone else's edit"
    with test_tabs {
  rehearse(it => {
    it.add_section("Bows", 57)
    tab = set_chorus(it)
    rewrite(tab, "Double pirouette")
    tab.click("The steps changed")
    tab.type("Starts at count", "25")
    it.add_section("Break", 41)
    wait(3s)
    tab.click("Save")
    expect it.cleared(it.ann) == [Span(1, 24), Span(57, 64)]
  })
}

test "if the edit is refused, its change of steps isn't saved either" with test_tabs {
  rehearse(it => {
    it.add_section("Verse", 1)
    tab = set_chorus(it)
    rewrite(tab, "Double pirouette")
    tab.type("Starts at count", "1")
    for target in ["The steps changed", "Save"] { tab.click(target) }
    expect tab.has_text(css("dialog"), "Verse already starts at count 1.")
    expect descriptions(it) == ["", "Box step"] and it.cleared(it.ann) == [Span(1, 64)]
  })
}
