// Counts reads, writes and erases. Passing 2^63 is the one panic that a drive's claims allow.

pub inline fn add(edit total: Int, amount: Size) { total += amount }
