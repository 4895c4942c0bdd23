// What several of the test files use. These drives all have pages of one byte.

import flashmap { ByteCount, Drive, Options, Report }

pub fn addresses_below(end: Size) -> List<Int> { List.filled_by(end, address => address) }

// A page that tells an address from its neighbors, and from its like in nearby groups.
pub fn own_page(address: Int) -> u8 { u8(address % 251) }

pub fn write_own_pages(edit drive: Drive, addresses: [Int]) {
  for address in addresses { drive.write(address, [own_page(address)]) }
}

// Writes "x" to each address.
pub fn write_and_flush(edit drive: Drive, addresses: [Int]) {
  for address in addresses { drive.write(address, "x") }
  drive.flush()
}

// Reads each of the drive's addresses once.
pub fn expect_pages(edit drive: Drive, expected: fn(Int) -> u8?) {
  for address in 0..drive.options.capacity {
    expect drive.read(address)?.first() == expected(address)
  }
}

pub fn write_amp(report: Report) -> Text? { report.write_amplification()?.to_fixed(2) }

const patches = [10, 266, 276, 286, 522, 532, 778, 788]

pub fn patched_page(address: Int) -> u8 {
  if patches.has(address) { 255 } else { own_page(address) }
}

// A full drive whose four groups then get one, three, two and two lone pages.
pub fn patched_drive(map_budget: ByteCount? = none, label_room: Int? = none) -> Drive {
  var drive =
    Drive(Options { capacity: 1000, page_size: 1, spare_percent: 200, map_budget, label_room })
  write_own_pages(edit drive, addresses_below(1000))
  drive.flush()
  for address in patches {
    drive.write(address, [patched_page(address)])
    drive.flush()
  }

  drive
}

// The patched drive, once its two largest groups have been rewritten.
pub fn expect_shrunk_to_203(report: Report) {
  expect report is Report { map_bytes: 203, segments: 9, overlaps: 0, reads: 0, extra_reads: 0, .. }
  expect report is Report { rewritten_pages: 512, moved_pages: 0, flash_writes: 1520, .. }
}
