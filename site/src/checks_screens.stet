// The staff's queue of requests, and the screen where one is answered.
import avatar { Avatar }
import router
import extra/data_table { DataTable }
import widgets/relative_time { RelativeTime }
import widgets/toasts
import ../../share/counts
import ../../src/account
import ../../src/requests { ListedRequest, RequestToAnswer }
import ./entries
import ./entries { Entries }
import ./layout { Shell }
import ./sign_off_form { SignOffForm }

view QueueScreen() at "/checks" in Shell {
  live me = await Server.account.me()
  live waiting = await Server.requests.waiting()
  live columns = [
    data_table.column("dancer", "Dancer"),
    data_table.column("title", "Routine", filter: true),
    data_table.column("counts", "Counts", has_data: false),
    data_table.column("note", "Note", sortable: false, cell_class: "wrap"),
    data_table.column("at", "Asked"),
    data_table.actions_column("Actions", width: 100),
  ]
  live table = data_table.table(@waiting, request => request.id, @columns, default_sort: "at")

  <title>"Checks"</title>
  <hgroup><h1>"Checks"</h1><p>"These dancers are waiting to be watched."</p></hgroup>
  <DataTable table={@table} label="Requests" empty="Nobody is waiting.">
    view cell(request, field) {
      match field {
        "dancer" => <span class="person">
          <Avatar name={request.dancer}/><span class="name">{request.dancer}</span>
        </span>
        "counts" => <RequestedCounts request={request}/>
        "at" => <RelativeTime at={request.at} is_past={true}/>
        "actions" => if request.dancer_id != @me.id { <CheckLink request={request}/> }
        else => "{@table.cell_text(request, field)}"
      }
    }
  </DataTable>
}

pub view RequestedCounts(request: ListedRequest) {
  <strong class="requested">{request.span.numbers()}</strong>
  if request.has_new_steps { " " <span class="badge warning">"Changed since"</span> }
}

pub view CheckLink(request: ListedRequest) {
  <a
    class="button small"
    href="/checks/{request.id}"
    aria-label="Check {request.dancer} on {counts.describe([request.span])}"
  >
    "Check"
  </a>
}

view AnswerScreen(id: Text) at "/checks/{id}" in Shell {
  live found = await Server.requests.one(id)

  <title>"Check a dancer"</title>
  <nav><a href="/checks">"All checks"</a></nav>
  if @found is some(found) {
    <RequestHeading request={found.request}/>
    <AnswerForm key={id} found={found}/>
  } else {
    <p class="empty">"This request has been answered or canceled."</p>
  }
}

view AnswerForm(found: RequestToAnswer) {
  live screen = "answer {found.request.id}"
  var entered = entries.resume(@screen, Entries {}.having_seen(found.changes, found.take_backs))

  <SignOffForm
    screen={@screen}
    entered={edit @entered}
    routine={found.routine}
    changes={found.changes}
    take_backs={found.take_backs}
    dancer_ids={[found.request.dancer_id]}
    watched={found.request.span}
    on.save={
      await Server.requests.answer(found.request.id, value)
      toasts.show("Your answer has been saved.", kind: :success)
      router.push("/checks")
    }
    on.cancel={router.push("/checks")}
  />
}

view RequestHeading(request: ListedRequest) {
  <hgroup>
    <h1>"{request.dancer}, {counts.describe([request.span])}"</h1>
    <p>"{request.title} · asked " <RelativeTime at={request.at} is_past={true}/></p>
  </hgroup>
  if not request.note.is_blank() {
    <blockquote><p class="note">{request.note}</p></blockquote>
  }
  if request.has_new_steps {
    <p class="alert warning">
      "Some of these counts have changed since {request.dancer} asked. Make sure that you're shown the new steps."
    </p>
  }
}
