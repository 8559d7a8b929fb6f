// Shows whether a dancer is in today, and changes that.
import calls
import locale
import time
import widgets/dialog
import ../../src/absences
import ./layout { Field }

pub view Attendance(back_at: Moment?) {
  if back_at is some(back) {
    <span class="status warning">
      "Out, back {locale.moment_date(back, style: :month_and_day)}"
    </span>
  } else {
    <span class="status success">"In"</span>
  }
}

// Marks the dancer in if they're out, and otherwise asks when they'll be back.
pub view AttendanceButton(dancer_id: Text, name: Str, is_out: Bool, children: view(), ...button) {
  var is_asking = false

  <button
    on.click={if is_out { await Server.absences.mark_in(dancer_id) } else { @is_asking = true }}
    ...
  >
    children()
  </button>
  if @is_asking {
    <OutDialog dancer_id={dancer_id} name={name} on.close={@is_asking = false}/>
  }
}

view OutDialog(dancer_id: Text, name: Str, on.close) {
  var day: time.Date? = locale.local_date(Clock.now())?.plus_days(1)

  <dialog.Dialog aria-label="Out today" on.close={on.close()}>
    <h2>"Out today"</h2>
    <form
      on.submit={
        back = start_of(@day) else fail calls.invalid("Choose a day after today.")
        await Server.absences.mark_out(dancer_id, back)
        on.close()
      }
    >
      <p class="muted">"{name} stays cleared, but isn't counted for any shot until this day."</p>
      <Field label="Back on" type="date" value={edit @day} required/>
      <footer>
        <button type="button" on.click={on.close()}>"Cancel"</button>
        <button class="primary">"Save"</button>
      </footer>
    </form>
  </dialog.Dialog>
}

fn start_of(day: time.Date?) -> Moment? {
  locale.moment_at(try day, time.TimeOfDay.from_ms_since_midnight(0))
}
