// Counts are the numbered beats of a routine's music. The first is 1.

// This is over half an hour at 120 counts a minute.
pub const max_count = 4_000

pub type Count = Int where 1 <= it <= max_count, "Enter a number from 1 to 4,000."
