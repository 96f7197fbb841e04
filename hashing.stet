// Hashes of names and paths. A collision only costs time, since a match is always checked.

// The digits of pi.
const salts: [u64; 8] = [
  0x243f_6a88_85a3_08d3, 0x1319_8a2e_0370_7344, 0xa409_3822_299f_31d0, 0x082e_fa98_ec4e_6c89,
  0x4528_21e6_38d0_1377, 0xbe54_66cf_34e9_0c6c, 0xc0ac_29b7_c97c_50dd, 0x3f84_d5b5_b547_0917,
]

const golden_ratio: u64 = 0x9e37_79b9_7f4a_7c15

// In UTF-8, this one bit of a byte tells a capital from a small letter, in ASCII and in Latin-1.
const case_bits: u64 = 0x2020_2020_2020_2020

// A name or a path whose hash was worked out early, while the processor was waiting for memory.
pub type HashedName { pub readonly text: Str, pub readonly hash: u64 }
  claim @hash == of_name(@text)

pub type HashedPath { pub readonly text: Str, pub readonly hash: u64 }

pub inline fn HashedName.new(text: Str) -> HashedName { HashedName { text, hash: of_name(text) } }
pub inline fn HashedPath.new(text: Str) -> HashedPath { HashedPath { text, hash: of_path(text) } }

// Hashes a name, ignoring each byte's case bit. All names of 8 to 64 bytes take the same branches.
pub inline fn of_name(name: [u8]) -> u64 {
  of_words(name.size, at => if name.size < 8 {
    name.load_le64_padded()
  } else {
    name.load_le64(at)
  })
}

// The same, for a name that's read eight bytes at a time. One that's shorter is padded with zeros.
pub inline fn of_words(size: Size, word_at: fn(Size) -> u64) -> u64 {
  var hash = u64(size) *% golden_ratio
  if size < 8 {
    return mix((word_at(0) | case_bits) ^ salts[0], hash ^ salts[1])
  }

  last = size - 8
  var start: Size = 0
  loop {
    for i in 0..8 by 2 {
      low = word_at(min(start + 8 * i, last)) | case_bits
      high = word_at(min(start + 8 * i + 8, last)) | case_bits
      hash +%= mix(low ^ salts[i], high ^ salts[i + 1])
    }

    if start + 64 >= size { return hash }
    start += 64
    hash = mix(hash, golden_ratio)
  }
}

// Hashes a path 32 bytes at a time, in the manner of XXH3. It's meant to be inlined in a `simd fn`.
pub inline fn of_path(path: [u8], ignores_case: Bool = false) -> u64 {
  if path.size < 32 { return of_name(path) }

  var sums = [u64(path.size); 4], keys = [salts[0], salts[1], salts[2], salts[3]]
  last = path.size - 32
  for start in 0..path.size by 128 {
    for block in 0..4 {
      at = min(start + 32 * block, last)
      for lane in 0..4 {
        word = path.load_le64(at + 8 * lane) | if ignores_case { case_bits } else { 0 }
        keyed = word ^ keys[lane]
        sums[lane] +%= word +% (keyed & 0xffff_ffff) *% (keyed >> 32)
        keys[lane] +%= golden_ratio
      }
    }
  }

  mix(sums[0] ^ salts[4], sums[1] ^ salts[5]) +% mix(sums[2] ^ salts[6], sums[3] ^ salts[7])
}

// Makes a hash of a number and another hash together.
pub inline fn combine(hash: u64, number: Size) -> u64 { mix(hash +% u64(number), golden_ratio) }

inline fn mix(a: u64, b: u64) -> u64 { (a *% b) ^ a.mul_high(b) }
