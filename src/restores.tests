// Screens and dialogs that are open while the server goes back to a backup.
import test_tabs { BrowserTab, css }
import server/scenarios { kill, start, wait }
import ../share/counts { Span }
import ../share/renumbering { cutting, putting_in }
import ./company { Company, back_up, rehearse, with_sections }
import ./requests
import ./screens { Saver, cleo_opens, fill, watch }

with scenarios

const was_lost = "Nothing was saved, because a backup was restored, and it lacks a change that this screen had seen."

const warning = "A backup has been restored since you opened this."

test "a screen that had seen a lost change is refused, and starts again with its dancer and note"
    with test_tabs {
  rehearse(it => {
    backup = back_up()
    it.change(Span(41, 48))
    tab = watch(it, it.bo, Span(1, 16), is_typed_in: true, note: "Sharper")
    backup.restore()
    if each(true, false) { it.change(Span(5, 8)) } else { it.recut(putting_in(8, after: 0)) }
    for is_reloaded in [false, true] {
      if is_reloaded { tab.reload() }
      wait(40s)
      tab.click("Clear counts 1–16")
      expect it.cleared(it.bo).is_empty()
      expect tab.is_visible(warning) and tab.has_text(css("body"), was_lost)
    }

    wait(2s)
    tab.click("Start again")
    expect ["From count", "To count", "Note"].map(field => tab.value(field)) == ["", "", "Sharper"]
    fill(tab, [("From count", "1"), ("To count", "16")])
    tab.click("Clear counts 1–16")
    expect it.cleared(it.bo) == [Span(1, 16)] and it.record(it.bo).rulings[0].note == "Sharper"
  })
}

test "a restart stops nothing" with test_tabs {
  rehearse(it => {
    it.change(Span(41, 48))
    tab = watch(it, it.bo, Span(1, 16), is_typed_in: true, note: "Sharper")
    kill()
    start([])
    wait(40s)
    expect tab.count(css(".missed")) == 0
    tab.click("Clear counts 1–16")
    expect it.cleared(it.bo) == [Span(1, 16)]
  })
}

test "a screen that opened before a lost change is stopped just if it had warned of it"
    with test_tabs {
  rehearse(it => {
    backup = back_up()
    tab = watch(it, it.bo, Span(1, 16), is_typed_in: true, note: "Sharper")
    (span, is_warned) = each((Span(5, 8), true), (Span(41, 48), false))
    it.change(span)
    wait(3s)
    backup.restore()
    wait(40s)
    tab.reload()
    tab.click("Clear counts 1–16")
    expect tab.is_visible(warning) == is_warned and it.cleared(it.bo).is_empty() == is_warned
  })
}

test "a take-back stops a screen that had seen a lost one" with test_tabs {
  rehearse(it => {
    backup = back_up()
    it.take_back(it.bo, Span(41, 48))
    tab = watch(it, it.bo, Span(1, 16), is_typed_in: true, note: "Sharper")
    backup.restore()
    it.take_back(it.bo, Span(5, 8))
    wait(40s)
    tab.click("Clear counts 1–16")
    expect tab.has_text(css("body"), "bo had counts 5–8 taken back")
      and it.cleared(it.bo).is_empty()
  })
}

test "counts from under a lost recut don't turn up in a new tab" with test_tabs {
  rehearse(it => {
    backup = back_up()
    it.recut(cutting(1, 8))
    tab = it.ash.client.open_tab("{it.page}/dancers/{it.bo.id}")
    tab.click("Sign off counts 1–56")
    tab.type("Note", "Sharper")
    if each(true, false) { tab.type("To count", "40") }
    backup.restore()
    if each(true, false) { it.recut(putting_in(8, after: 0)) }
    wait(40s)
    address = tab.address()
    tab.close()
    again = it.ash.client.open_tab(address)
    wait(3s)
    expect (again.value("From count"), again.value("To count")) == ("", "")
  })
}

test "an answer keeps a lost recut's numbers until it's started again" with test_tabs {
  rehearse(it => {
    id = it.ask(it.ann, Span(49, 64))
    backup = back_up()
    it.recut(putting_in(8, after: 0))
    tab = it.ash.client.open_tab("/checks/{id}")
    backup.restore()
    wait(40s)
    tab.click("Clear counts 57–72")
    expect tab.has_text(css("body"), was_lost)
    wait(2s)
    for target in ["Start again", "Clear counts 49–64"] { tab.click(target) }
    expect it.cleared(it.ann) == [Span(49, 64)]
  })
}

test "a new name or title is saved, though its dialog had seen a lost change" with test_tabs {
  with_sections(it => {
    backup = back_up()
    it.change(Span(41, 48))
    (opener, field) = each(("Edit Chorus", "Name"), ("Edit routine", "Title"))
    tab = cleo_opens(it, opener, [(field, "Encore")])
    backup.restore()
    wait(40s)
    expect tab.count(css(".missed")) == 0
    tab.click("Save")
    expect tab.count(css("dialog[open]")) == 0 and tab.is_visible("Encore")
  })
}

// ## Every screen and dialog that saves counts

// Each of those saves alters some of this.
fn everything(company: Company) -> (Text, Int, Int, Int) {
  waiting = company.cleo.send(Server.requests.waiting())
  (company.layout(), company.revision(), company.record(company.ann).rulings.size, waiting.size)
}

type Event = nothing | change | recut

// None of these touches the counts that are entered, or moves a section's start.
fn Event.happen(self, company: Company) {
  match self {
    :nothing => {}
    :change => company.change(Span(41, 48))
    :recut => company.recut(putting_in(8, after: 40))
  }
}

// The screen opens after `lost`, and `later` follows the restore.
fn check_restore(saver: Saver, lost: Event, later: [Event]) {
  with_sections(it => {
    _ = it.ask(it.ann, Span(9, 16))
    it.change(Span(57, 64))
    backup = back_up()
    lost.happen(it)
    tab = saver.filled_in(it, "9", "16")
    tab.set_network(:offline)
    backup.restore()
    for event in later { event.happen(it) }
    tab.set_network(:ok)
    wait(40s)
    if lost is not :nothing { expect_fresh_start(saver, it, tab) }
    expect_save(saver, it, tab)
  })
}

fn expect_fresh_start(saver: Saver, company: Company, tab: BrowserTab) {
  before = everything(company)
  tab.click(saver.accept)
  expect everything(company) == before
  expect tab.is_visible(warning) and tab.has_text(css("body"), was_lost)
  wait(2s)
  tab.click("Start again")
  expect saver.counts.all(field => tab.value(field) == "")
  saver.enter_counts(tab, "9", "16")
}

fn expect_save(saver: Saver, company: Company, tab: BrowserTab) {
  before = everything(company)
  expect tab.count(css(".missed")) == 0 and tab.value(saver.note) == "Sharper"
  tab.click(saver.accept)
  expect everything(company) != before
}

test "no counts are saved after losing a change or a recut that was seen, whatever takes its place"
    with test_tabs {
  set_time_limit(5m)
  (lost, later): (Event, List<Event>) = each(
    (:change, [:change]),
    (:change, []),
    (:recut, [:recut]),
    (:recut, [:change, :recut, :change]),
  )
  check_restore(each(Saver.all), lost, later)
}

test "a restore that loses nothing that was seen stops nothing" with test_tabs {
  set_time_limit(2m)
  check_restore(each(Saver.all), :nothing, [:change])
}

test "no counts are saved after losing a recut that was warned of" with test_tabs {
  set_time_limit(2m)
  with_sections(it => {
    _ = it.ask(it.ann, Span(9, 16))
    (saver, backup) = (each(Saver.all), back_up())
    tab = saver.filled_in(it, "9", "16")
    it.recut(putting_in(8, after: 8))
    wait(3s)
    backup.restore()
    wait(40s)
    expect_fresh_start(saver, it, tab)
    expect_save(saver, it, tab)
  })
}
