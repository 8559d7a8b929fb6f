// An assistant signs off one dancer or a whole group, whether or not they asked.
import router
import widgets/combobox { Option }
import widgets/toasts
import ../../share/counts { Count, Span, max_count }
import ../../share/seen_changes { SeenChanges }
import ../../share/stamps { Stamp }
import ../../src/account
import ../../src/casting { CastMember }
import ../../src/routines { Outline }
import ../../src/sign_offs
import ../../src/steps { ListedChange }
import ../../src/take_backs { ListedTakeBack }
import ./layout { Field }
import ./missed { Missed }
import ./people_picker { PeoplePicker }
import ./routine_layout { RoutineLayout }
import ./sign_off_form { SignOffForm }
import ./unfinished
import ./unfinished { Unfinished }

// A link can suggest the dancer and the counts, as they were numbered after the change that
// `revision` and `at` are the stamp of. It may be followed at any later time, which fixes these
// parameters' names.
view SignOffScreen(
  id: Text,
  dancer: List<Text> = [],
  from: Count? = none,
  to: Count? = none,
  revision: Size = 0,
  at: Int = 0,
) at "/routines/{id}/sign-off" in RoutineLayout {
  live me = await Server.account.me()
  live routine = await Server.routines.one(id)
  live cast = await Server.casting.list(id)
  live changes = await Server.steps.changes(id)
  live take_backs = await Server.take_backs.list(id)

  // Tabs have stored unfinished sign-offs under this name.
  live screen = "sign-off {id} {from else 0} {to else 0} {dancer.join(" ")}"
  live linked =
    Unfinished { dancer_ids: dancer, first: from, last: to }.having_seen(@changes, @take_backs)
  live since_link =
    Missed.of_changes(SeenChanges.opened_at(Stamp { revision, at_ms: at }), @changes)

  <GroupForm
    key={@screen}
    screen={@screen}
    blank={if @linked.has_old_numbers(@since_link) { @linked.without_counts() } else { @linked }}
    routine={@routine}
    changes={@changes}
    take_backs={@take_backs}
    others={@cast.filter(member => member.id != @me.id)}
  />
}

view GroupForm(
  screen: Text,
  blank: Unfinished,
  routine: Outline,
  changes: [ListedChange],
  take_backs: [ListedTakeBack],
  others: [CastMember],
) {
  var entered = unfinished.resume(screen, blank)
  live missed = @entered.missed(changes)

  // Counts with old numbers stay as typed, even if a cut has left them past the end.
  live limit = if @entered.has_old_numbers(@missed) { max_count } else { routine.length }

  <div class="who-and-where">
    <PeoplePicker
      id="dancers"
      label="Dancers"
      people={others.map(member => Option { value: member.id, label: member.name })}
      chosen={edit @entered.dancer_ids}
    />

    // The page puts typing back by itself, as after a closed tab. The key stops that across a
    // recut, or the loss of one.
    <div class="pair" key={numbering(changes, @missed)}>
      <Field label="From count" value={edit @entered.first} inputmode="numeric"/>
      <Field label="To count" value={edit @entered.last} inputmode="numeric"/>
    </div>
  </div>
  <div class="row">
    <button
      class="small"
      on.click={
        @entered.dancer_ids =
          others.filter(member => member.back_at is none).map(member => member.id)
      }
    >
      "Everyone in today"
    </button>
    <div class="row end" role="group" aria-label="Use a section's counts">
      for placed in routine.sections {
        <button
          class="small"
          on.click={(@entered.first, @entered.last) = (placed.span.first, placed.span.last)}
        >
          {placed.section.name}
        </button>
      }
    </div>
  </div>
  <SignOffForm
    screen={screen}
    entered={edit @entered}
    missed={@missed}
    routine={routine}
    changes={changes}
    take_backs={take_backs}
    dancer_ids={@entered.dancer_ids}
    watched={entered_span(@entered.first, @entered.last, @limit)}
    on.save={
      await Server.sign_offs.give(routine.id, @entered.dancer_ids, value)
      toasts.show(
        "Saved for {@entered.dancer_ids.size.with_noun("dancer", "dancers")}.",
        kind: :success,
      )
      router.push("/routines/{routine.id}")
    }
    on.cancel={router.push("/routines/{routine.id}")}
  />
}

// Names the numbers that a screen goes by, with the time of the last recut that it had seen, if
// there was one. They have no name after a restore that may have lost it.
fn numbering(changes: [ListedChange], missed: Missed) -> Int? {
  if missed.has_lost_change { return none }
  changes[missed.changes.size..].first_where(change => change.recut is not none)?.at.ms() else 0
}

fn entered_span(first: Count?, last: Count?, length: Count) -> Span? {
  (from, to) = (try first, try last)
  if from <= to <= length { Span(from, to) } else { none }
}
