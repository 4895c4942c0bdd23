// Makes a drive with all 2^32 flash pages, and uses addresses from one end of it to the other.

import flashmap { Drive, Options }

const pages_per_block = 1 << 16
const capacity = (1 << 32) - pages_per_block - 1
const spacing = 40_009

fn main() {
  var drive = Drive(Options { capacity, page_size: 4, pages_per_block, spare_percent: 0 })
  addresses = List.filled_by(capacity / spacing + 1, i => capacity - 1 - i * spacing)
  for address in addresses { drive.write(address, u32(address).le_bytes()) }
  drive.flush()

  for address in addresses {
    if drive.read(address)?.load_le32(0) != u32(address) { panic("a page didn't read back") }
    if drive.read(address - 1) is not none { panic("an unwritten neighbor had a page") }
  }
}
