// What an assistant has entered on a sign-off screen. The tab keeps it until it's saved or
// canceled, since a screen's vars start over at a reload or Back, and a phone reloads a tab by
// itself.
import format { Flat }
import json { Json }
import router
import ../../share/counts { Count, Span }
import ../../share/seen_changes { SeenChanges }
import ../../share/stamps
import ../../src/steps { ListedChange }
import ../../src/take_backs { ListedTakeBack }
import ./missed { Missed, times_of }

// `seen` and `seen_take_back` mustn't follow the live queries. The assistant is watching the dancer
// and not the screen, so a change or a take-back that arrives there hasn't been seen until they say
// so. Tabs have stored this as JSON, which fixes the names here and in `Asked`, and keeps `seen`
// flat.
pub data Unfinished {
  seen: Flat<SeenChanges> = Flat(SeenChanges {}),
  seen_take_back: Text = "",
  dancer_ids: List<Text> = [],
  first: Count? = none,
  last: Count? = none,
  held_back: Set<Int> = Set(),
  note: Text = "",
  asked: Asked? = none,
}

pub Unfinished is Json

// The request that an answer is for, with its counts as the screen has been showing them.
pub data Asked { routine_id: Text, first: Count, last: Count } where first <= last

pub Asked is Json

pub fn Asked.span(self) -> Span { Span(@first, @last) }

// For a screen that's being opened, or started again.
pub fn Unfinished.having_seen(
  self,
  changes: [ListedChange],
  take_backs: [ListedTakeBack],
) -> Unfinished {
  seen_take_back = take_backs.max_by(take_back => take_back.id)?.id else ""
  Unfinished {
    ..self,
    seen: Flat(SeenChanges.opened_at(stamps.latest(times_of(changes)))),
    seen_take_back,
  }
}

pub fn Unfinished.missed(self, changes: [ListedChange]) -> Missed {
  Missed.of_changes(@seen.value, changes)
}

pub fn Unfinished.has_old_numbers(self, missed: Missed) -> Bool {
  missed.outdates([@first, @last, @asked?.last])
}

pub fn Unfinished.without_counts(self) -> Unfinished {
  Unfinished { ..self, first: none, last: none, held_back: Set() }
}

data Visit { address: Text, screen: Text, entered: Unfinished }

// The screen that the tab is on. It may be taken down and drawn again with nobody having left it,
// as when its queries are refused for a while, and `router.arrival` can't tell that from a link.
var visit: Visit? = none

task end_visit {
  restart on router.url

  if @visit?.address != router.url { @visit = none }
}

pub fn stored(screen: Str) -> Unfinished? {
  json.try_decode<Unfinished>(try Storage.get(:session, screen))
}

// Gives `blank` only if the screen is being opened anew. A link does that, unless there's
// unfinished work to go back to.
pub fn resume(screen: Str, blank: Unfinished) -> Unfinished {
  if @visit is some(current) and current.screen == screen { return current.entered }
  kept = stored(screen) else return blank
  Unfinished { seen, seen_take_back, asked, .. } = kept
  untouched = Unfinished { ..blank, seen, seen_take_back, asked }
  is_untouched = kept == untouched or kept == untouched.without_counts()
  if is_untouched and router.arrival is :pushed { blank } else { kept }
}

pub fn keep(screen: Str, entered: Unfinished) {
  @visit = Visit { address: router.url, screen, entered }
  _ = Storage.set(:session, screen, json.encode(entered))
}

pub fn forget(screen: Str) {
  @visit = none
  _ = Storage.set(:session, screen, none)
}
