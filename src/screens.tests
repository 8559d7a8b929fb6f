// How scenes open the page's screens and dialogs, fill them in and read them.
import test_tabs { BrowserTab, css, role }
import ../share/counts { Span }
import ./company { Company, Member }

pub const start_again = "Start again with the new numbers"

pub const was_recut =
  "Nothing was saved, because the routine was recut after you opened this screen."

pub fn fill(tab: BrowserTab, typing: [(Str, Str)]) {
  for (field, text) in typing { tab.type(field, text) }
}

// Chooses someone in a field that takes several people.
pub fn pick(tab: BrowserTab, field: Str, name: Str) {
  tab.type(field, name)
  tab.click(role(:option, name))
}

// ## The Steps screen

pub fn cleo_opens(company: Company, button: Str, typing: [(Str, Str)] = []) -> BrowserTab {
  tab = company.cleo.open_tab("{company.page}/steps")
  tab.click(button)
  fill(tab, typing)
  tab
}

pub fn enter_cut(tab: BrowserTab, first: Str, last: Str) {
  tab.click("Cut counts")
  tab.type("From count", first)
  tab.type("To count", last)
}

// Each change's heading, and under it, where its counts are now.
pub fn shown_changes(company: Company) -> List<Text> {
  company.bo.client.open_tab("{company.page}/steps").texts(css(".changes :is(strong, .moved)"))
}

// ## Sign-off screens

// Ash opens a screen to watch a dancer. Unless he types in their name and counts, they've asked for
// it, and the test runs twice: once by a Sign off link, and once as the answer.
pub fn watch(
  company: Company,
  dancer: Member,
  span: Span,
  is_typed_in: Bool = false,
  note: Str = "",
) -> BrowserTab {
  blank: Text = "{company.page}/sign-off"
  address: Text = if is_typed_in {
    blank
  } else {
    request_id = company.ask(dancer, span)
    each("{blank}?dancer={dancer.id}&from={span.first}&to={span.last}", "/checks/{request_id}")
  }

  tab = company.ash.client.open_tab(address)
  if is_typed_in {
    pick(tab, "Dancers", dancer.name)
    fill(tab, [("From count", "{span.first}"), ("To count", "{span.last}")])
  }

  if note != "" { tab.type("Note", note) }
  tab
}

// Gives the dancer and counts, the note and the author of each take-back that a screen warns of.
pub fn shown_take_backs(tab: BrowserTab) -> List<(Text, Text, Text)> {
  (headings, notes) = (tab.texts(css(".take-backs strong")), tab.texts(css(".take-backs .note")))
  authors = tab.texts(css(".take-backs small"))
  List.filled_by(headings.size, i => (headings[i], notes[i], Text(authors[i].cut(',').0)))
}

// ## Every screen and dialog that saves counts

// `counts` are the fields for those, and `note` is one for any text. The sign-off's and the
// answer's buttons are for counts 9–16.
pub table Saver | opener: Str                | counts: [Str]                      | note: Str                | accept: Str {
  sign_off      | "Sign off"                 | ["From count", "To count"]         | "Note"                   | "Clear counts 9–16"
  answer        | "Check ann on counts 9–16" | []                                 | "Note"                   | "Clear counts 9–16"
  take_back     | "Take back clearance"      | ["From count", "To count"]         | "Why"                    | "Take it back"
  request       | "Ask to be checked"        | ["From count", "To count"]         | "Note for the assistant" | "Send request"
  change        | "Change steps"             | ["From count", "To count"]         | "What changed"           | "Record the change"
  recut         | "Recut"                    | ["How many counts", "After count"] | "Note"                   | "Save the recut"
  new_section   | "Add section"              | ["Starts at count"]                | "Name"                   | "Save"
  new_start     | "Edit Verse"               | ["Starts at count"]                | "Name"                   | "Save"
  new_steps     | "Edit Verse"               | ["From count", "To count"]         | "What changed"           | "Save"
  new_length    | "Edit routine"             | ["Length in counts"]               | "Title"                  | "Save"
}

// One with a single field for counts takes just `first`.
pub fn Saver.enter_counts(self, tab: BrowserTab, first: Str, last: Str) {
  for i, field in @counts {
    tab.type(field, if i == 0 { first } else { last })
  }
}

// Opens it, and enters the counts and the note "Sharper". A request is Bo's, and a ruling is on
// Ann.
pub fn Saver.filled_in(self, company: Company, first: Str, last: Str) -> BrowserTab {
  tab = match self {
    :sign_off | :answer | :take_back =>
      company.ash.client.open_tab("{company.page}/dancers/{company.ann.id}")
    :request => company.bo.client.open_tab(company.page)
    else => company.cleo.open_tab("{company.page}/steps")
  }

  tab.click(if self is :sign_off { css(".parts a", text: @opener) } else { @opener })
  if self is :sign_off { pick(tab, "Dancers", "ann") }
  if self is :new_steps {
    tab.type("The steps", "Double pirouette")
    tab.click("The steps changed")
  }

  @enter_counts(tab, first, last)
  tab.type(@note, "Sharper")
  tab
}

// What's in its fields for counts, and then its note.
pub fn Saver.typed(self, tab: BrowserTab) -> List<Text> {
  @counts.map(field => tab.value(field)) + [tab.value(@note)]
}
