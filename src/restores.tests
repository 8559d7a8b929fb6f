// Screens and dialogs that are open while the server goes back to a backup.
import test_tabs { BrowserTab, css }
import server/scenarios { kill, start, wait }
import ../share/counts { Span }
import ../share/renumbering { cutting, putting_in }
import ./company { Company, back_up, pick, rehearse, with_sections }
import ./requests

with scenarios

const was_lost = "Nothing was saved, because a backup was restored, and it lacks a change that this screen had seen."

const warning = "A backup has been restored since you opened this."

fn watch_bo(company: Company) -> BrowserTab {
  tab = company.ash.client.open_tab("{company.page}/sign-off")
  pick(tab, "Dancers", "bo")
  for (field, text) in [("From count", "1"), ("To count", "16"), ("Note", "Sharper")] {
    tab.type(field, text)
  }

  tab
}

test "a screen that had seen a lost change is refused, and starts again with its dancer and note"
    with test_tabs {
  rehearse(it => {
    backup = back_up()
    it.change(Span(41, 48))
    tab = watch_bo(it)
    backup.restore()
    if each(true, false) { it.change(Span(5, 8)) } else { it.recut(putting_in(8, after: 0)) }
    for is_reloaded in [false, true] {
      if is_reloaded { tab.reload() }
      wait(40s)
      tab.click("Clear counts 1–16")
      expect it.cleared(it.bo).is_empty()
      expect tab.is_visible(warning) and tab.has_text(css("body"), was_lost)
    }

    wait(2s)
    tab.click("Start again")
    expect ["From count", "To count", "Note"].map(field => tab.value(field)) == ["", "", "Sharper"]
    for (field, text) in [("From count", "1"), ("To count", "16")] { tab.type(field, text) }
    tab.click("Clear counts 1–16")
    expect it.cleared(it.bo) == [Span(1, 16)] and it.record(it.bo).rulings[0].note == "Sharper"
  })
}

test "a restart stops nothing" with test_tabs {
  rehearse(it => {
    it.change(Span(41, 48))
    tab = watch_bo(it)
    kill()
    start([])
    wait(40s)
    expect tab.count(css(".missed")) == 0
    tab.click("Clear counts 1–16")
    expect it.cleared(it.bo) == [Span(1, 16)]
  })
}

test "a screen that opened before a lost change is stopped just if it had warned of it"
    with test_tabs {
  rehearse(it => {
    backup = back_up()
    tab = watch_bo(it)
    (span, is_warned) = each((Span(5, 8), true), (Span(41, 48), false))
    it.change(span)
    wait(3s)
    backup.restore()
    wait(40s)
    tab.reload()
    tab.click("Clear counts 1–16")
    expect tab.is_visible(warning) == is_warned and it.cleared(it.bo).is_empty() == is_warned
  })
}

test "a take-back stops a screen that had seen a lost one" with test_tabs {
  rehearse(it => {
    backup = back_up()
    it.take_back(it.bo, Span(41, 48))
    tab = watch_bo(it)
    backup.restore()
    it.take_back(it.bo, Span(5, 8))
    wait(40s)
    tab.click("Clear counts 1–16")
    expect tab.has_text(css("body"), "bo had counts 5–8 taken back")
      and it.cleared(it.bo).is_empty()
  })
}

test "counts from under a lost recut don't turn up in a new tab" with test_tabs {
  rehearse(it => {
    backup = back_up()
    it.recut(cutting(1, 8))
    tab = it.ash.client.open_tab("{it.page}/dancers/{it.bo.id}")
    tab.click("Sign off counts 1–56")
    tab.type("Note", "Sharper")
    if each(true, false) { tab.type("To count", "40") }
    backup.restore()
    if each(true, false) { it.recut(putting_in(8, after: 0)) }
    wait(40s)
    address = tab.address()
    tab.close()
    again = it.ash.client.open_tab(address)
    wait(3s)
    expect (again.value("From count"), again.value("To count")) == ("", "")
  })
}

test "an answer keeps a lost recut's numbers until it's started again" with test_tabs {
  rehearse(it => {
    id = it.ask(it.ann, Span(49, 64))
    backup = back_up()
    it.recut(putting_in(8, after: 0))
    tab = it.ash.client.open_tab("/checks/{id}")
    backup.restore()
    wait(40s)
    tab.click("Clear counts 57–72")
    expect tab.has_text(css("body"), was_lost)
    wait(2s)
    for target in ["Start again", "Clear counts 49–64"] { tab.click(target) }
    expect it.cleared(it.ann) == [Span(49, 64)]
  })
}

test "a new name or title is saved, though its dialog had seen a lost change" with test_tabs {
  with_sections(it => {
    backup = back_up()
    it.change(Span(41, 48))
    (opener, field) = each(("Edit Chorus", "Name"), ("Edit routine", "Title"))
    tab = it.cleo.open_tab("{it.page}/steps")
    tab.click(opener)
    tab.type(field, "Encore")
    backup.restore()
    wait(40s)
    expect tab.count(css(".missed")) == 0
    tab.click("Save")
    expect tab.count(css("dialog[open]")) == 0 and tab.is_visible("Encore")
  })
}

// ## Every screen and dialog that saves counts

// `counts` are the fields for those, which are given 9 and then 16. `note` is one for any text.
table Saver   | opener: Str                | counts: [Str]                      | note: Str                | accept: Str {
  sign_off    | "Sign off"                 | ["From count", "To count"]         | "Note"                   | "Clear counts 9–16"
  answer      | "Check ann on counts 9–16" | []                                 | "Note"                   | "Clear counts 9–16"
  take_back   | "Take back clearance"      | ["From count", "To count"]         | "Why"                    | "Take it back"
  request     | "Ask to be checked"        | ["From count", "To count"]         | "Note for the assistant" | "Send request"
  change      | "Change steps"             | ["From count", "To count"]         | "What changed"           | "Record the change"
  recut       | "Recut"                    | ["How many counts", "After count"] | "Note"                   | "Save the recut"
  new_section | "Add section"              | ["Starts at count"]                | "Name"                   | "Save"
  new_start   | "Edit Verse"               | ["Starts at count"]                | "Name"                   | "Save"
  new_steps   | "Edit Verse"               | ["From count", "To count"]         | "What changed"           | "Save"
  new_length  | "Edit routine"             | ["Length in counts"]               | "Title"                  | "Save"
}

fn Saver.enter_counts(self, tab: BrowserTab) {
  for i, field in @counts {
    tab.type(field, if i == 0 { "9" } else { "16" })
  }
}

fn Saver.filled_in(self, company: Company) -> BrowserTab {
  tab = match self {
    :sign_off | :answer | :take_back =>
      company.ash.client.open_tab("{company.page}/dancers/{company.ann.id}")
    :request => company.bo.client.open_tab(company.page)
    else => company.cleo.open_tab("{company.page}/steps")
  }

  tab.click(if self is :sign_off { css(".parts a", text: @opener) } else { @opener })
  if self is :sign_off { pick(tab, "Dancers", "ann") }
  if self is :new_steps {
    tab.type("The steps", "Double pirouette")
    tab.click("The steps changed")
  }

  @enter_counts(tab)
  tab.type(@note, "Sharper")
  tab
}

// Each of those saves alters some of this.
fn everything(company: Company) -> (Text, Int, Int, Int) {
  waiting = company.cleo.send(Server.requests.waiting())
  (company.layout(), company.revision(), company.record(company.ann).rulings.size, waiting.size)
}

type Event = nothing | change | recut

// None of these touches the counts that are entered, or moves a section's start.
fn Event.happen(self, company: Company) {
  match self {
    :nothing => {}
    :change => company.change(Span(41, 48))
    :recut => company.recut(putting_in(8, after: 40))
  }
}

// The screen opens after `lost`, and `later` follows the restore.
fn check_restore(saver: Saver, lost: Event, later: [Event]) {
  with_sections(it => {
    _ = it.ask(it.ann, Span(9, 16))
    it.change(Span(57, 64))
    backup = back_up()
    lost.happen(it)
    tab = saver.filled_in(it)
    tab.set_network(:offline)
    backup.restore()
    for event in later { event.happen(it) }
    tab.set_network(:ok)
    wait(40s)
    if lost is not :nothing { saver.expect_fresh_start(it, tab) }
    saver.expect_save(it, tab)
  })
}

fn Saver.expect_fresh_start(self, company: Company, tab: BrowserTab) {
  before = everything(company)
  tab.click(@accept)
  expect everything(company) == before
  expect tab.is_visible(warning) and tab.has_text(css("body"), was_lost)
  wait(2s)
  tab.click("Start again")
  expect @counts.all(field => tab.value(field) == "")
  @enter_counts(tab)
}

fn Saver.expect_save(self, company: Company, tab: BrowserTab) {
  before = everything(company)
  expect tab.count(css(".missed")) == 0 and tab.value(@note) == "Sharper"
  tab.click(@accept)
  expect everything(company) != before
}

test "no counts are saved after losing a change or a recut that was seen, whatever takes its place"
    with test_tabs {
  set_time_limit(5m)
  (lost, later): (Event, List<Event>) = each(
    (:change, [:change]),
    (:change, []),
    (:recut, [:recut]),
    (:recut, [:change, :recut, :change]),
  )
  check_restore(each(Saver.all), lost, later)
}

test "a restore that loses nothing that was seen stops nothing" with test_tabs {
  set_time_limit(2m)
  check_restore(each(Saver.all), :nothing, [:change])
}

test "no counts are saved after losing a recut that was warned of" with test_tabs {
  set_time_limit(2m)
  with_sections(it => {
    _ = it.ask(it.ann, Span(9, 16))
    (saver, backup) = (each(Saver.all), back_up())
    tab = saver.filled_in(it)
    it.recut(putting_in(8, after: 8))
    wait(3s)
    backup.restore()
    wait(40s)
    saver.expect_fresh_start(it, tab)
    saver.expect_save(it, tab)
  })
}
