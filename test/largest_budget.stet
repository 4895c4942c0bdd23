// Gives the largest drive a budget that it can't meet, and has some 100,000 groups rewritten. If a
// rewrite took time for all 16 million groups, this wouldn't finish.

import flashmap { Drive, Options }

const pages_per_block = 1 << 16
const capacity = (1 << 32) - pages_per_block - 1
const spacing = 157 * 256

fn main() {
  var drive =
    Drive(Options { capacity, page_size: 4, pages_per_block, spare_percent: 0, map_budget: 0 })
  ends = List.filled_by(capacity / spacing + 1, i => capacity - 1 - i * spacing)

  // Each of those groups gets three lone pages, which makes it worth rewriting.
  addresses = [0, 2, 4].flat_map(distance => ends.map(end => end - distance))
  for address in addresses { drive.write(address, u32(address).le_bytes()) }
  drive.flush()

  if drive.report().rewritten_pages != addresses.size { panic("a page wasn't rewritten just once") }
  for address in addresses {
    if drive.read(address)?.load_le32(0) != u32(address) { panic("a page didn't read back") }
    if drive.read(address - 1) is not none { panic("an unwritten neighbor had a page") }
  }
}
