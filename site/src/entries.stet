// What an assistant has entered on a sign-off screen. The tab keeps it until it's saved or
// canceled, since a screen's vars start over at a reload or Back, and a phone reloads a tab by
// itself.
import json { Json }
import router
import ../../share/counts { Count }

// `seen_revision` is the routine's when the screen was opened. It mustn't follow the live query.
// The assistant is watching the dancer and not the screen, so a change that arrives there hasn't
// been seen until they say so.
pub data Entries {
  seen_revision: Size,
  dancer_ids: List<Text> = [],
  first: Count? = none,
  last: Count? = none,
  held_back: Set<Int> = Set(),
  note: Text = "",
}

pub Entries is Json

// Gives `blank` only if the screen is being opened anew. A link does that, unless there's
// unfinished work to go back to.
pub fn resume(screen: Str, blank: Entries) -> Entries {
  kept = json.try_decode<Entries>(Storage.get(:session, screen) else return blank) else return blank
  is_untouched = kept == Entries { ..blank, seen_revision: kept.seen_revision }
  if is_untouched and router.arrival is :pushed { return blank }

  // If the server has gone back to a backup, there's no telling which of its changes were seen.
  if kept.seen_revision > blank.seen_revision { Entries { ..kept, seen_revision: 0 } } else { kept }
}

pub fn keep(screen: Str, entries: Entries) {
  _ = Storage.set(:session, screen, json.encode(entries))
}

pub fn forget(screen: Str) { _ = Storage.set(:session, screen, none) }
