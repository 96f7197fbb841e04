// A hash of a path that all its usual spellings share. A collision only costs time.
//
// It's the hash of the path's *steady* bytes, which are those that no such spelling changes.
// Leaving the others out takes no branch, so it's much quicker than respelling them.
import masks
import ./hashing

pub const max_path_size = 1024

const block_size = 64

// The first byte of each accent that French writes apart from its letter.
pub const accent_lead = 0xcc

// For each set of a word's eight bytes, where they are.
const packings: List<[u8; 8]> = List.filled_by(256, set => packing(set))

// It's meant to be inlined in a `simd fn`.
pub inline fn of_path(path: [u8]) -> u64 {
  require path.size <= max_path_size

  var steady = [u8(0); max_path_size + block_size], size: Size = 0
  if path.size < block_size {
    var padded = [u8(0); block_size]
    padded[..path.size].copy_from(path)
    size = pack(padded, steady_lanes(padded, 0), edit steady)
  } else {
    // The last block overlaps the one before it.
    for start in 0..path.size by block_size {
      at = min(start, path.size - block_size)
      block = path[at..][..block_size]
      lanes = steady_lanes(block, path[min(at + block_size, path.size - 1)])
      size += pack(block, lanes & (u64.max_value() <<% (start - at)), edit steady[size..])
    }
  }

  hashing.of_path(steady[..size], ignores_case: true)
}

// Returns a bit for each steady byte of a block. A letter isn't one if an accent follows it.
inline fn steady_lanes(block: [u8], next: u8) -> u64 {
  require block.size == block_size

  accents = masks.bitmask_x64(lane => block[lane] == accent_lead)
  accented = (accents >> 1) | (u64(next == accent_lead) << 63)
  masks.bitmask_x64(lane => may_be_steady(block[lane])) & ~accented
}

// Spaces, quotes and hyphens all come before the dot. The three letters may stand for œ or æ.
inline fn may_be_steady(byte: u8) -> Bool {
  letter = byte | 0x20
  (byte >= '.') & (byte < 0x80) & (letter != 'a') & (letter != 'e') & (letter != 'o')
}

// Copies some of a block's bytes to the start of `out`, and returns how many.
inline fn pack(block: [u8], lanes: u64, edit out: [u8]) -> Size {
  require block.size == block_size, out.size >= block_size

  orders = packings[..256]
  var size: Size = 0
  for word in 0..8 {
    set = u8.wrap(lanes >> (8 * word))
    order = orders[set]
    var bytes = [u8(0); 8], packed = [u8(0); 8]
    for lane in 0..8 { bytes[lane] = block[8 * word + lane] }
    for lane in 0..8 { packed[lane] = bytes[order[lane] & 7] }
    out[size..][..8].copy_from(packed)
    size += set.count_ones()
  }

  size
}

fn packing(set: Int) -> [u8; 8] {
  var order = [u8(0); 8], count = 0
  for lane in 0..8 {
    if (set >> lane) & 1 == 0 { continue }
    order[count] = u8(lane)
    count += 1
  }

  order
}
