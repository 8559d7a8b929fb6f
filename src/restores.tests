// Screens and dialogs that are open while the server goes back to a backup.
import test_tabs { BrowserTab, css }
import server/scenarios { kill, start, wait }
import ../share/counts { Span }
import ../share/renumbering { putting_in }
import ./company { Company, back_up, pick, rehearse }

with scenarios

const was_lost = "Nothing was saved, because a backup was restored, and it lacks a change that this screen had seen."

const warning = "A backup has been restored since you opened this."

fn watch_bo(company: Company) -> BrowserTab {
  tab = company.ash.client.open_tab("{company.page}/sign-off")
  pick(tab, "Dancers", "bo")
  for (field, text) in [("From count", "1"), ("To count", "16"), ("Note", "Sharper")] {
    tab.type(field, text)
  }

  tab
}

test "a screen that had seen a lost change is refused, and starts again with its dancer and note"
    with test_tabs {
  rehearse(it => {
    backup = back_up()
    it.change(Span(41, 48))
    tab = watch_bo(it)
    backup.restore()
    if each(true, false) { it.change(Span(5, 8)) } else { it.recut(putting_in(8, after: 0)) }
    for is_reloaded in [false, true] {
      if is_reloaded { tab.reload() }
      wait(40s)
      tab.click("Clear counts 1–16")
      expect it.cleared(it.bo).is_empty()
      expect tab.is_visible(warning) and tab.has_text(css("body"), was_lost)
    }

    wait(2s)
    tab.click("Start again")
    expect ["From count", "To count", "Note"].map(field => tab.value(field)) == ["", "", "Sharper"]
    for (field, text) in [("From count", "1"), ("To count", "16")] { tab.type(field, text) }
    tab.click("Clear counts 1–16")
    expect it.cleared(it.bo) == [Span(1, 16)] and it.record(it.bo).rulings[0].note == "Sharper"
  })
}

test "a restart stops nothing" with test_tabs {
  rehearse(it => {
    it.change(Span(41, 48))
    tab = watch_bo(it)
    kill()
    start([])
    wait(40s)
    expect tab.count(css(".missed")) == 0
    tab.click("Clear counts 1–16")
    expect it.cleared(it.bo) == [Span(1, 16)]
  })
}
