// Tells a change or a recut from one that has taken its place. After a backup is restored, a
// routine's revisions are given out again, but at later times.
import json { Json }

// The change that made `revision`, and when. The default is for no change at all.
pub data Stamp { revision: Size = 0, at_ms: Int = 0 }

// It's part of the unfinished sign-offs that tabs have stored, which fixes its fields' names.
pub Stamp is Json

// `times` has when each of a routine's changes was made, oldest first.
pub fn latest(times: [Int]) -> Stamp { Stamp { revision: times.size, at_ms: times.last() else 0 } }

pub fn Stamp.is_lost_from(self, times: [Int]) -> Bool {
  @revision > 0 and times.get(@revision - 1) != @at_ms
}

expect not latest([]).is_lost_from([5]) and not latest([5, 7]).is_lost_from([5, 7, 9])
expect latest([5, 7]).is_lost_from([5]) and latest([5, 7]).is_lost_from([5, 8, 9])
