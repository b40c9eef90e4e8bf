// How many open delayed changes one person may hold. Those have had to wait, or have come from a
// reviewer who went.
pub const max_delayed = 3
