// A screen or a query names a season by its number. None stands for the current one, and this
// stands for all of them together.
pub const all_time = 0
