// A dancer's dialog for asking to be checked, and the list of what they're waiting on.
import widgets/relative_time { RelativeTime }
import ../../share/counts
import ../../share/counts { Span }
import ../../src/requests { ListedRequest }
import ../../src/routines { Outline }
import ./checks_screens { CheckLink, RequestedCounts }
import ./span_dialog { SpanDialog }

pub view AskDialog(routine: Outline, span: Span?, on.close) {
  <SpanDialog
    key={routine.id}
    title="Which counts are you ready to show?"
    routine={routine}
    span={span}
    note_label="Note for the assistant"
    accept="Send request"
    on.save={await Server.requests.ask(routine.id, value.span, value.note, value.seen)}
    on.close={on.close()}
  >
    <p class="muted">"An assistant will watch you, and clear all or part of them."</p>
  </SpanDialog>
}

pub view WaitingList(waiting: [ListedRequest], is_mine: Bool) {
  if not waiting.is_empty() { <h2>"Waiting to be checked"</h2> }
  <ul class="list" tabindex="-1">
    for request in waiting {
      <li>
        <div>
          <RequestedCounts request={request}/>
          <small>"Asked " <RelativeTime at={request.at} is_past={true}/></small>
        </div>
        if is_mine {
          <button
            class="ghost small"
            aria-label="Cancel {counts.describe([request.span])}"
            on.click={await Server.requests.cancel(request.id)}
          >
            "Cancel"
          </button>
        } else {
          <CheckLink request={request}/>
        }
      </li>
    }
  </ul>
}
