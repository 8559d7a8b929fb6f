// What a screen or a dialog has seen of its routine's changes and recuts. It sends this with any
// counts, and the server refuses those if they may no longer be on the same steps.
import json { Json }
import ./stamps { Stamp }

// `opened_revision` is the routine's when the screen was opened or started again, so it says how
// the screen numbers its counts. `latest` is for noticing a restore. It starts at the same
// revision, and moves on when the screen warns of a later change. The default has seen none.
pub data SeenChanges { opened_revision: Size = 0, latest: Stamp = Stamp {} }

// Tabs have stored unfinished sign-offs under these names.
pub SeenChanges is Json {
  opened_revision as "seen_revision"
  latest as "seen_change"
}

pub fn SeenChanges.opened_at(stamp: Stamp) -> SeenChanges {
  SeenChanges { opened_revision: stamp.revision, latest: stamp }
}
