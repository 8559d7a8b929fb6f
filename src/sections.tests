import test_tabs { css }
import server/scenarios
import ./company { rehearse }
import ./routines { resize_to }

with scenarios

test "each section runs until the next one starts" with test_tabs {
  rehearse(it => {
    tab = it.cleo.open_tab("{it.page}/steps")
    for (name, first) in [("Chorus", "33"), ("Verse", "1"), ("Bridge", "33")] {
      tab.click("Add section")
      tab.type("Name", name)
      tab.type("Starts at count", first)
      tab.click("Save")
    }

    expect tab.is_visible("Chorus already starts at count 33.")
    tab.type("Starts at count", "25")
    tab.click("Save")
    expect tab.texts(css(".sections strong")) == ["Verse", "Bridge", "Chorus"]
    expect tab.texts(css(".sections small")) == ["Counts 1–24", "Counts 25–32", "Counts 33–64"]

    tab.click("Edit Chorus")
    tab.type("Starts at count", "41")
    tab.click("Save")
    tab.click("Remove Bridge")
    tab.click("Remove section")
    expect tab.texts(css(".sections small")) == ["Counts 1–40", "Counts 41–64"]
  })
}

test "a section is hidden while its counts are cut" {
  rehearse(it => {
    it.cleo.send(Server.sections.add(it.finale, Section { name: "Bows", first: 57, steps: "" }))
    resize_to(it, 56)
    expect it.cleo.send(Server.routines.one(it.finale)).sections.is_empty()
    resize_to(it, 57)
    expect it.cleo.send(Server.routines.one(it.finale)).sections.map(found => found.span)
      == [Span(57, 57)]
  })
}
