// Uses a drive with all 2^32 flash pages from one end to the other, with and without a budget.

import flashmap { ByteCount, Drive, Options, Report }

const pages_per_block = 1 << 16
const capacity = (1 << 32) - pages_per_block - 1

// Addresses from the last one down.
fn addresses_apart(spacing: Int) -> List<Int> {
  List.filled_by(capacity / spacing + 1, i => capacity - 1 - i * spacing)
}

fn write_and_read_back(addresses: [Int], map_budget: ByteCount?) -> Report {
  var drive =
    Drive(Options { capacity, page_size: 4, pages_per_block, spare_percent: 0, map_budget })
  for address in addresses { drive.write(address, u32(address).le_bytes()) }
  drive.flush()

  for address in addresses {
    if drive.read(address)?.load_le32(0) != u32(address) { panic("a page didn't read back") }
    if drive.read(address - 1) is not none { panic("an unwritten neighbor had a page") }
  }

  drive.report()
}

// Some 100,000 groups get three lone pages each, which makes them worth rewriting. If a rewrite
// took time for all 16 million groups, this wouldn't finish.
fn miss_a_budget() {
  ends = addresses_apart(157 * 256)
  addresses = [0, 2, 4].flat_map(distance => ends.map(end => end - distance))
  report = write_and_read_back(addresses, map_budget: 0)
  if report.rewritten_pages != addresses.size { panic("a page wasn't rewritten just once") }
}

fn main() {
  _ = write_and_read_back(addresses_apart(40_009), map_budget: none)
  miss_a_budget()
}
