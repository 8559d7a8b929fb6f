// The staff's list of a routine's dancers.
import avatar { Avatar }
import extra/data_table
import widgets/combobox { Option }
import widgets/dialog
import ../../src/account
import ../../src/casting { CastMember }
import ../../src/people { Person }
import ../../src/routines
import ./attendance { Attendance, AttendanceButton }
import ./people_picker { PeoplePicker }
import ./routine_layout { RoutineLayout }

view CastScreen(id: Text) at "/routines/{id}/cast" in RoutineLayout {
  live me = await Server.account.me()
  live routine = await Server.routines.one(id)
  live cast = await Server.casting.list(id)
  live everyone = await Server.people.list()
  live others = @everyone.filter(
    person => not person.is_disabled and not @cast.any(member => member.id == person.id)
  )
  live columns = [
    data_table.column("name", "Dancer"),
    data_table.column("counts_cleared", "Counts cleared"),
    data_table.column("back_at", "Today"),
    data_table.actions_column("Actions", width: 200),
  ]
  live table =
    data_table.table(@cast, member => member.id, @columns, default_sort: "name", is_paged: false)

  if @me.is_choreographer {
    <CastingForm id={id} others={@others}/>
  }
  <data_table.Table table={@table} label="The cast" empty="Nobody has been cast yet.">
    view cell(member, field) {
      match field {
        "name" => <span class="person">
          <Avatar name={member.name}/>
          <a class="name" href="/routines/{id}/dancers/{member.id}">{member.name}</a>
        </span>
        "counts_cleared" => <span class="tally">
          "{member.counts_cleared} of {@routine.length}"
        </span>
        "back_at" => <Attendance back_at={member.back_at}/>
        else => <span class="row">
          <InOrOutButton member={member}/>
          if @me.is_choreographer { <RemoveButton id={id} member={member}/> }
        </span>
      }
    }
  </data_table.Table>
}

view CastingForm(id: Text, others: [Person]) {
  var chosen: List<Text> = []

  <form
    class="card casting"
    on.submit={
      await Server.casting.add(id, @chosen)
      @chosen = []
    }
  >
    <PeoplePicker
      id="casting"
      label="Add dancers"
      people={others.map(person => Option { value: person.id, label: person.name })}
      chosen={edit @chosen}
    />
    <button class="primary">"Add to the cast"</button>
    <small class="muted">
      <button
        type="button"
        class="link"
        on.click={
          @chosen = others.filter(person => person.role is :dancer).map(person => person.id)
        }
      >
        "Choose all the dancers"
      </button>
      ", or " <a href="/people">"invite someone new"</a> "."
    </small>
  </form>
}

view InOrOutButton(member: CastMember) {
  live is_out = member.back_at is not none
  live opposite = if @is_out { "in" } else { "out" }

  <AttendanceButton
    dancer_id={member.id}
    name={member.name}
    is_out={@is_out}
    class="ghost small"
    aria-label="Mark {member.name} {@opposite}"
  >
    "Mark {@opposite}"
  </AttendanceButton>
}

view RemoveButton(id: Text, member: CastMember) {
  <button
    class="ghost small"
    aria-label="Remove {member.name}"
    on.click={
      detail = "Their sign-offs are kept, in case they're cast again."
      if await dialog.confirm(
        "Remove {member.name}?",
        detail: detail,
        accept: "Remove from the cast",
        is_destructive: true,
      ) {
        await Server.casting.remove(id, member.id)
      }
    }
  >
    "Remove"
  </button>
}
