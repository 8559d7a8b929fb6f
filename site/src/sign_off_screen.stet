// An assistant signs off one dancer or a whole group, whether or not they asked.
import router
import widgets/combobox { Option }
import widgets/toasts
import ../../share/counts { Count, Span }
import ../../src/account
import ../../src/casting
import ../../src/routines
import ../../src/sign_offs
import ../../src/steps
import ./layout { Field }
import ./people_picker { PeoplePicker }
import ./routine_layout { RoutineLayout }
import ./sign_off_form { SignOffForm }

// A link can suggest the dancer and the counts.
view SignOffScreen(
  id: Text,
  dancer: List<Text> = [],
  from: Count? = none,
  to: Count? = none,
) at "/routines/{id}/sign-off" in RoutineLayout {
  live me = await Server.account.me()
  live routine = await Server.routines.one(id)
  live cast = await Server.casting.list(id)
  live changes = await Server.steps.changes(id)
  var dancer_ids = dancer
  var first = from
  var last = to
  live others = @cast.filter(member => member.id != @me.id)

  <div class="who-and-where">
    <PeoplePicker
      id="dancers"
      label="Dancers"
      people={@others.map(member => Option { value: member.id, label: member.name })}
      chosen={edit @dancer_ids}
    />
    <div class="pair">
      <Field label="From count" value={edit @first} inputmode="numeric"/>
      <Field label="To count" value={edit @last} inputmode="numeric"/>
    </div>
  </div>
  <div class="row">
    <button
      class="small"
      on.click={
        @dancer_ids = @others.filter(member => member.back_at is none).map(member => member.id)
      }
    >
      "Everyone in today"
    </button>
    <div class="row end" role="group" aria-label="Use a section's counts">
      for placed in @routine.sections {
        <button class="small" on.click={(@first, @last) = (placed.span.first, placed.span.last)}>
          {placed.section.name}
        </button>
      }
    </div>
  </div>
  <SignOffForm
    routine={@routine}
    changes={@changes}
    watched={entered_span(@first, @last, @routine.length)}
    on.save={
      await Server.sign_offs.give(id, @dancer_ids, value)
      toasts.show("Saved for {@dancer_ids.size.with_noun("dancer", "dancers")}.", kind: :success)
      router.push("/routines/{id}")
    }
  />
}

fn entered_span(first: Count?, last: Count?, length: Count) -> Span? {
  (from, to) = (try first, try last)
  if from <= to <= length { Span(from, to) } else { none }
}
