// Searches and comparisons for the bytes of a name or a path.
//
// The last block overlaps the one before it, so there's no tail to handle, and few branches depend
// on the size. These are meant to be inlined in a `simd fn`.
import masks

const line_size = 64

// Starts fetching a path's first four cache lines, which is all of a usual one.
pub inline fn prefetch(bytes: [u8]) {
  for line in 0..4 { bytes.prefetch(min(line_size * line, bytes.size - 1)) }
}

pub inline fn last_slash(path: [u8]) -> Int? {
  claim result == path.find_last('/')

  if path.size >= 64 {
    ending = path[path.size - 64..]
    slashes = masks.bitmask_x64(lane => ending[lane] == '/')
    if slashes != 0 { return path.size - 1 - slashes.leading_zeros() }
  }

  path.find_last('/')
}

pub simd fn has_double_slash(path: [u8]) -> Bool {
  claim result == has_double_slash_before(path, path.size)

  if path.size <= 32 { return path.contains("//") }
  var found: u32 = 0
  last = path.size - 33
  for start in 0..path.size by 128 {
    for block in 0..4 {
      invariant (found != 0) == has_double_slash_before(path, start + 32 * block)

      found |= double_slashes(path, min(start + 32 * block, last))
    }
  }

  found != 0
}

// Returns a bit for each of the 32 bytes at an offset that starts a doubled slash.
inline fn double_slashes(path: [u8], at: Int) -> u32 {
  claim (result != 0) == any i in at..at + 32 { path[i] == '/' and path[i + 1] == '/' }

  (these, next) = (path[at..][..32], path[at + 1..][..32])
  masks.bitmask_x32(lane => (these[lane] == '/') & (next[lane] == '/'))
}

spec fn has_double_slash_before(path: [u8], end: Int) -> Bool {
  any i in 0..min(end, path.size - 1) { path[i] == '/' and path[i + 1] == '/' }
}

// The branches depend only on `given`, so they don't wait for `stored` to be fetched.
pub inline fn is_same_name(given: [u8], stored: [u8]) -> Bool { is_same<16>(given, stored) }
pub inline fn is_same_path(given: [u8], stored: [u8]) -> Bool { is_same<32>(given, stored) }

inline fn is_same<width>(given: [u8], stored: [u8]) -> Bool {
  claim result == (given == stored)

  if given.size != stored.size { return false }
  if given.size < width { return given == stored }

  var differences = [u8(0); width]
  last = given.size - width
  for start in 0..given.size by 4 * width {
    for block in 0..4 {
      invariant is_clear(differences) == agree_before(given, stored, start + width * block)

      at = min(start + width * block, last)
      note_differences(edit differences, given, stored, at)
    }
  }

  var any: u8 = 0
  for lane in 0..width {
    invariant (any == 0) == every i in 0..lane { differences[i] == 0 }

    any |= differences[lane]
  }

  any == 0
}

inline fn note_differences<width>(edit differences: [u8; width], a: [u8], b: [u8], at: Int) {
  claim is_clear(differences)
    == (is_clear(old differences) and every i in at..at + width { a.get(i) == b.get(i) })

  for lane in 0..width {
    invariant every i in lane..width { differences[i] == (old differences)[i] }
    invariant every i in 0..lane {
      (differences[i] == 0) == ((old differences)[i] == 0 and a.get(at + i) == b.get(at + i))
    }

    differences[lane] |= a[at + lane] ^ b[at + lane]
  }
}

spec fn is_clear(bytes: [u8]) -> Bool {
  every i in 0..bytes.size { bytes[i] == 0 }
}

spec fn agree_before(a: [u8], b: [u8], end: Int) -> Bool {
  every i in 0..end { a.get(i) == b.get(i) }
}
