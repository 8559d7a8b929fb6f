// A field for choosing several people by name.
import text_search
import widgets/combobox { MultiSelect, Option }

// Each option's value is a person's id, and so is each item of `chosen`.
pub view PeoplePicker(id: HtmlName, label: Str, people: [Option], edit chosen: List<Text>) {
  var search = ""

  <div class="picker">
    <label for={id}>{label}</label>
    <MultiSelect
      id={id}
      placeholder="Type a name"
      no_options="Nobody else matches."
      options={people.filter(person => text_search.contains(person.label, @search))}
      chosen={@chosen.map(person_id => option_for(people, person_id))}
      on.search={@search = value}
      on.change={@chosen = value.map(person => person.value)}
    />
  </div>
}

// Someone who is no longer on offer keeps their chip, so that it can be removed.
fn option_for(people: [Option], id: Str) -> Option {
  people.first_where(person => person.value == id)
    else Option { value: id, label: "No longer available" }
}
