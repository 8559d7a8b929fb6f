// Follows the example under "Try it" in README.md, step by step.
import test_tabs { css }
import server/scenarios { becomes_true, wait }
import ./account { choreographer }
import ./main { play }
import ./screens { fill, pick }

with scenarios

test "a new server goes from invitations to the longest stretch" with test_tabs {
  play(() => {
    tab = choreographer().open_tab("/")
    tab.click("People")
    for (name, email) in [("Ann", "ann@example.com"), ("Bo", "bo@example.com")] {
      fill(tab, [("Their name", name), ("Their email", email)])
      tab.click("Invite")
    }

    for target in ["Routines", "New routine"] { tab.click(target) }
    fill(tab, [("Title", "Finale"), ("Length in counts", "64")])
    for target in ["Add routine", "Choose all the dancers", "Add to the cast"] { tab.click(target) }
    for (name, first, last) in [("Ann", "1", "48"), ("Bo", "17", "64")] {
      tab.click("Sign off")
      pick(tab, "Dancers", name)
      fill(tab, [("From count", first), ("To count", last)])
      tab.click("Clear counts {first}–{last}")

      // The toast would cover the next button, and it stays while the pointer is on it.
      tab.hover(css("h1"))
      wait(10s)
    }

    shot = css(".answer, .performers .name")
    expect tab.texts(shot) == ["Counts 17–48", "Ann", "Bo"]
    tab.type("Dancers needed", "1")
    expect becomes_true(5s, () => tab.texts(shot) == ["Counts 1–48", "Ann"])

    for target in ["Steps", "Change steps"] { tab.click(target) }
    fill(tab, [("From count", "25"), ("To count", "28")])
    for target in ["Record the change", "Shots"] { tab.click(target) }
    expect tab.texts(shot) == ["Counts 29–48", "Ann", "Bo"]
  })
}
