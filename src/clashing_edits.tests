// Cleo starts a dialog again after a recut, and someone else has saved an edit of the same thing.
import calls { Edit }
import test_tabs { BrowserTab, css }
import server/scenarios { wait }
import ../share/counts { Span }
import ../share/renumbering { cutting, putting_in }
import ./company { Company, back_up, with_sections }
import ./routines { Outline }
import ./screens { cleo_opens, fill, start_again }
import ./sections { Section }

with scenarios

fn chorus(company: Company) -> Section { company.outline().sections[1].section }

fn edit_chorus(company: Company, alter: fn(edit Section)) {
  (shown, was) = (company.outline(), chorus(company))
  var now = copy was
  alter(edit now)
  _ = company.cleo.send(
    Server.sections.update(
      shown.id,
      shown.sections[1].id,
      Edit.of(was, now),
      some(:wording),
      company.seen(),
    )
  )
}

test "starting again doesn't replace someone else's description without asking" with test_tabs {
  with_sections(it => {
    it.clear([it.ann], Span(1, 64))
    tab = cleo_opens(it, "Edit Chorus")
    tab.type("The steps", "Double pirouette")
    tab.click("The steps changed")
    edit_chorus(it, (edit section) => section.steps = "No lift, kneel instead")
    it.recut(cutting(1, 8))
    wait(3s)
    tab.click(start_again)
    fill(tab, [("From count", "25"), ("To count", "56")])
    tab.click("Save")
    expect chorus(it).steps == "No lift, kneel instead" and it.cleared(it.ann) == [Span(1, 56)]
    expect tab.has_text(css("dialog"), "No lift, kneel instead") and tab.is_visible("Use theirs")

    wait(2s)
    for target in ["Keep mine", "Save"] { tab.click(target) }
    expect it.layout() == "56: Verse 1–24, Chorus 25–56" and chorus(it).steps == "Double pirouette"
    expect it.cleared(it.ann) == [Span(1, 24)]
  })
}

test "starting again asks about someone else's tempo just if one was typed" with test_tabs {
  with_sections(it => {
    is_typed = each(true, false)
    tab = cleo_opens(it, "Edit routine")
    tab.type("Length in counts", "72")
    if is_typed { tab.type("Counts a minute", "90") }
    it.edit_finale((edit setup) => setup.details.tempo = 100)
    it.recut(cutting(1, 8))
    wait(3s)
    tab.click(start_again)
    tab.type("Length in counts", "64")
    tab.click("Save")
    expect it.outline().details.tempo == 100
      and it.outline().length == if is_typed { 56 } else { 64 }
    expect tab.count(css("button", text: "Keep mine")) == if is_typed { 1 } else { 0 }
  })
}

// ## Every field of both dialogs

// `mine` is what Cleo types.
table Part      | label: Str           | mine: Str {
  title         | "Title"              | "Encore"
  phrase_length | "Counts in a phrase" | "6"
  tempo         | "Counts a minute"    | "90"
  length        | "Length in counts"   | "60"
  name          | "Name"               | "Refrain"
  steps         | "The steps"          | "Double pirouette"
  first         | "Starts at count"    | "45"
}

// The field for counts that's in the same dialog.
fn Part.counts(self) -> Part {
  if self is :name | :steps | :first { :first } else { :length }
}

fn Part.save_theirs(self, company: Company) {
  match self {
    :title => company.edit_finale((edit setup) => setup.details.title = "Reprise")
    :phrase_length => company.edit_finale((edit setup) => setup.details.phrase_length = 4)
    :tempo => company.edit_finale((edit setup) => setup.details.tempo = 100)
    :length => company.edit_finale((edit setup) => setup.length = 72)
    :name => edit_chorus(company, (edit section) => section.name = "Hook")
    :steps => edit_chorus(company, (edit section) => section.steps = "Kneel")
    :first => edit_chorus(company, (edit section) => section.first = 41)
  }
}

fn Part.saved(self, company: Company) -> Text {
  Outline { details, length, .. } = company.outline()
  match self {
    :title => details.title
    :phrase_length => "{details.phrase_length}"
    :tempo => "{details.tempo else 0}"
    :length => "{length}"
    :name => chorus(company).name
    :steps => chorus(company).steps
    :first => "{chorus(company).first}"
  }
}

fn Part.open_dialog(self, company: Company) -> BrowserTab {
  cleo_opens(company, if @counts() is :first { "Edit Chorus" } else { "Edit routine" })
}

fn Part.enter_mine(self, tab: BrowserTab) { tab.type(@label, @mine) }

fn press_save(tab: BrowserTab) {
  wait(2s)
  if tab.is_visible("Only the wording changed") { tab.click("Only the wording changed") }
  tab.click("Save")
}

type Turn = before_recut | after_recut | before_second_recut | after_starting_again

// Cleo types `typed` and new counts, and `edited` is saved by someone else at `turn`.
fn check_clash(typed: Part, edited: Part, turn: Turn, keeps_mine: Bool) {
  with_sections(it => {
    tab = typed.open_dialog(it)
    for field in [typed, typed.counts()] { field.enter_mine(tab) }
    if turn is :before_recut | :before_second_recut { edited.save_theirs(it) }
    it.recut(cutting(1, 8))
    if turn is :after_recut { edited.save_theirs(it) }
    for round in 0..(if turn is :before_second_recut { 2 } else { 1 }) {
      if round == 1 { it.recut(putting_in(4, after: 0)) }
      wait(3s)
      tab.click(start_again)
      expect tab.value(typed.counts().label) == ""
      typed.counts().enter_mine(tab)
    }

    if turn is :after_starting_again { edited.save_theirs(it) }
    theirs = edited.saved(it)
    press_save(tab)
    is_clash = edited == typed or edited == typed.counts()
    expect edited.saved(it) == theirs
    expect tab.count(css("button", text: "Keep mine")) == if is_clash { 1 } else { 0 }
    if is_clash {
      expect tab.has_text(css("dialog"), "This changed to “{theirs}”")
      wait(2s)
      tab.click(if keeps_mine { "Keep mine" } else { "Use theirs" })
    }

    // Any form is stopped once for an edit that arrives while it's being filled in.
    if is_clash or turn is :after_starting_again { press_save(tab) }
    expect tab.count(css("dialog[open]")) == 0
    for field in [typed, typed.counts(), edited] {
      is_theirs = field == edited and not (is_clash and keeps_mine)
      expect field.saved(it) == if is_theirs { theirs } else { Text(field.mine) }
    }
  })
}

test "whenever two people edit one field, the second is asked, and their choice is saved"
    with test_tabs {
  set_time_limit(5m)
  field = each(Part.all)
  (turn, keeps_mine) = (each(Turn.all), each(true, false))
  check_clash(field, field, turn, keeps_mine)
}

test "edits of different fields are both saved, and the recut is no clash" with test_tabs {
  set_time_limit(5m)
  typed = each(Part.all)
  edited = each(Part.all.filter(other => other != typed and other.counts() == typed.counts()))
  check_clash(typed, edited, :before_recut, keeps_mine: true)
}

test "an edit that was there before the typing began isn't asked about" with test_tabs {
  with_sections(it => {
    part = each(Part.all)
    tab = part.open_dialog(it)
    part.save_theirs(it)
    wait(3s)
    for typed in [part, part.counts()] { typed.enter_mine(tab) }
    it.recut(cutting(1, 8))
    wait(3s)
    tab.click(start_again)
    part.counts().enter_mine(tab)
    press_save(tab)
    expect part.saved(it) == part.mine
  })
}

test "starting again keeps someone else's new start or wrap, if neither was typed" with test_tabs {
  with_sections(it => {
    (routine_tab, section_tab) = (Part.length.open_dialog(it), Part.steps.open_dialog(it))
    Part.length.enter_mine(routine_tab)
    Part.steps.enter_mine(section_tab)
    section_tab.click("The steps changed")
    Part.first.save_theirs(it)
    it.edit_finale((edit setup) => setup.details.is_wrapped = true)
    it.recut(cutting(1, 4))
    wait(3s)
    for tab in [routine_tab, section_tab] { tab.click(start_again) }
    for field in ["From count", "To count"] { section_tab.type(field, "40") }
    section_tab.click("Save")
    routine_tab.type("Length in counts", "72")
    routine_tab.click("Save")
    expect it.layout() == "72: Verse 1–36, Chorus 37–72" and chorus(it).steps == Part.steps.mine
    expect it.outline().details.is_wrapped
  })
}

test "a question that's showing is asked again after starting again" with test_tabs {
  with_sections(it => {
    part = each(Part.tempo, Part.name)
    tab = part.open_dialog(it)
    for typed in [part, part.counts()] { typed.enter_mine(tab) }
    part.save_theirs(it)
    theirs = part.saved(it)
    it.recut(cutting(1, 8))
    press_save(tab)
    expect tab.is_visible("Keep mine")
    wait(2s)
    tab.click(start_again)
    part.counts().enter_mine(tab)
    press_save(tab)
    expect part.saved(it) == theirs and tab.is_visible("Keep mine")
  })
}

test "after a restore, a lost recut is no clash, and an edit by hand is one" with test_tabs {
  with_sections(it => {
    (part, is_edited) = (each(Part.length, Part.first), each(true, false))
    backup = back_up()
    it.recut(cutting(1, 8))
    tab = part.open_dialog(it)
    part.enter_mine(tab)
    backup.restore()
    if is_edited { part.save_theirs(it) }
    if each(true, false) { it.recut(putting_in(2, after: 0)) }
    theirs = part.saved(it)
    wait(40s)
    tab.click("Start again")
    part.enter_mine(tab)
    press_save(tab)
    expect part.saved(it) == if is_edited { theirs } else { Text(part.mine) }
    expect tab.is_visible("Keep mine") == is_edited
  })
}

test "a length that was set by hand is a clash, even if a cut then takes more than there had been"
    with test_tabs {
  with_sections(it => {
    tab = cleo_opens(it, "Edit routine", [("Length in counts", "60")])
    left = each(1, 2, 64)
    it.resize_to(64 + left)
    it.recut(cutting(1, 64))
    wait(3s)
    tab.click(start_again)
    tab.type("Length in counts", "63")
    press_save(tab)
    expect tab.has_text(css("dialog"), "This changed to “{left}”") and it.outline().length == left
    wait(2s)
    for target in ["Keep mine", "Save"] { tab.click(target) }
    expect it.outline().length == 63
  })
}
