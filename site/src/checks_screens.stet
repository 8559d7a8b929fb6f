// The staff's queue of requests, and the screen where one is answered.
import avatar { Avatar }
import router
import extra/data_table { DataTable }
import widgets/relative_time { RelativeTime }
import widgets/toasts
import ../../share/counts
import ../../share/counts { Span }
import ../../share/renumbering { Recut }
import ../../src/account
import ../../src/requests { ListedRequest, RequestToAnswer }
import ../../src/routines
import ./layout { Shell }
import ./missed { Missed }
import ./sign_off_form { SignOffForm }
import ./steps_screen { ChangeList }
import ./unfinished
import ./unfinished { Asked, Unfinished }

view QueueScreen() at "/checks" in Shell {
  live me = await Server.account.me()
  live waiting = await Server.requests.waiting()
  live columns = [
    data_table.column("dancer", "Dancer"),
    data_table.column("title", "Routine", filter: true),
    data_table.column("counts", "Counts", has_data: false),
    data_table.column("note", "Note", sortable: false, cell_class: "wrap"),
    data_table.column("at", "Asked"),
    data_table.actions_column("Actions", width: 100),
  ]
  live table = data_table.table(@waiting, request => request.id, @columns, default_sort: "at")

  <title>"Checks"</title>
  <hgroup><h1>"Checks"</h1><p>"These dancers are waiting to be watched."</p></hgroup>
  <DataTable table={@table} label="Requests" empty="Nobody is waiting.">
    view cell(request, field) {
      match field {
        "dancer" => <span class="person">
          <Avatar name={request.dancer}/><span class="name">{request.dancer}</span>
        </span>
        "counts" => <RequestedCounts request={request}/>
        "at" => <RelativeTime at={request.at} is_past={true}/>
        "actions" => if request.dancer_id != @me.id { <CheckLink request={request}/> }
        else => "{@table.cell_text(request, field)}"
      }
    }
  </DataTable>
}

pub view RequestedCounts(request: ListedRequest) {
  <strong class="requested">{request.span.numbers()}</strong>
  if request.has_new_steps { " " <span class="badge warning">"Changed since"</span> }
}

pub view CheckLink(request: ListedRequest) {
  <a
    class="button small"
    href="/checks/{request.id}"
    aria-label="Check {request.dancer} on {counts.describe([request.span])}"
  >
    "Check"
  </a>
}

view AnswerScreen(id: Text) at "/checks/{id}" in Shell {
  live found = await Server.requests.one(id)

  <title>"Check a dancer"</title>
  <nav><a href="/checks">"All checks"</a></nav>
  if @found is some(found) {
    <AnswerForm key={id} found={found}/>
  } else {
    <ClosedRequest key={id} screen={answer_screen(id)}/>
  }
}

// Tabs have stored unfinished answers under this name.
fn answer_screen(request_id: Str) -> Text { "answer {request_id}" }

view AnswerForm(found: RequestToAnswer) {
  live screen = answer_screen(found.request.id)
  var entered =
    unfinished.resume(@screen, Unfinished {}.having_seen(found.changes, found.take_backs))
  live missed = @entered.missed(found.changes)

  // A recut or a restore moves the request, but its screen keeps the old numbers until it's started
  // again.
  live watched = if @entered.asked is some(asked) and @entered.has_old_numbers(@missed) {
    asked.span()
  } else {
    found.request.span
  }

  task remember_request {
    restart on @watched

    @entered.asked = Asked {
      routine_id: found.routine.id,
      first: @watched.first,
      last: @watched.last,
    }
  }

  <RequestHeading request={found.request} span={@watched}/>
  <SignOffForm
    screen={@screen}
    entered={edit @entered}
    missed={@missed}
    routine={found.routine}
    changes={found.changes}
    take_backs={found.take_backs}
    dancer_ids={[found.request.dancer_id]}
    watched={@watched}
    on.save={
      await Server.requests.answer(found.request.id, value)
      toasts.show("Your answer has been saved.", kind: :success)
      router.push("/checks")
    }
    on.cancel={router.push("/checks")}
  />
}

view ClosedRequest(screen: Text) {
  var entered = unfinished.stored(screen)

  if @entered is some(kept) and kept.asked is some(asked) {
    <WhyClosed entered={kept} asked={asked}/>
  } else {
    <AnsweredOrCanceled/>
  }
}

// For a screen that was open when its request went.
view WhyClosed(entered: Unfinished, asked: Asked) {
  live routine = Server.routines.one(asked.routine_id)
  live missed = @routine.map(found => Missed.of_recuts(entered.seen.value, found))

  if @missed is some(missed) and leave_nothing(missed.recuts(), asked.span()) {
    <div class="missed stack" role="alert">
      <strong class="warning">
        "This request for {counts.describe([asked.span()])} has gone, since a recut has left none of it."
      </strong>
      <ChangeList changes={missed.changes}/>
    </div>
    if not entered.note.is_blank() {
      <label>
        "Your note, which wasn't saved" <textarea value={entered.note} readonly></textarea>
      </label>
    }
  } else {
    <AnsweredOrCanceled/>
  }
}

fn leave_nothing(recuts: [Recut], asked: Span) -> Bool {
  var left = asked
  for recut in recuts { left = recut.stretched(left) else return true }
  false
}

view AnsweredOrCanceled() {
  <p class="empty">"This request has been answered or canceled."</p>
}

view RequestHeading(request: ListedRequest, span: Span) {
  <hgroup>
    <h1>"{request.dancer}, {counts.describe([span])}"</h1>
    <p>"{request.title} · asked " <RelativeTime at={request.at} is_past={true}/></p>
  </hgroup>
  if not request.note.is_blank() {
    <blockquote><p class="note">{request.note}</p></blockquote>
  }
  if request.has_new_steps {
    <p class="alert warning">
      "Some of these counts have changed since {request.dancer} asked. Make sure that you're shown the new steps."
    </p>
  }
}
