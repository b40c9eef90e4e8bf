// How many open changes that have had to wait one person may hold.
pub const max_delayed = 3
