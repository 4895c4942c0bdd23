// Adds to one of a drive's counts: the flash's reads, writes and erases, the caller's reads and
// extra reads, the moved and rewritten pages, and the flushes over budget. Passing 2^63 is the one
// panic that a drive's claims allow.

pub inline fn add(edit total: Int, amount: Size) { total += amount }
