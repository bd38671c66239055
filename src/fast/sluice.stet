// How much water passes a sluice or an open gate in a tick, worked out in 16 bits so that it fits a
// vector's lane.
import masks
import ../rules/pond { greatest_flow, greatest_head, sluiced }

pub inline fn sluice_flow(head: u16) -> u16 {
  claim if head <= greatest_head + greatest_flow { result == sluiced(head) }
  claim never panics

  min(sluice_rate(head), amount_to_level(head))
}

const line_count = 32

type Table = [u16; line_count]

// Multiplies by a fraction of 65,536.
inline fn scaled(n: u16, fraction: u16) -> u16 { u16((u32(n) * u32(fraction)) >> 16) }

// This is head / 7 up to a head of 13,000. Beyond that it may be 1 too many, but an open gate never
// has such a head, and a sluice's rate is far less.
pub inline fn amount_to_level(head: u16) -> u16 {
  claim if head <= 13_000 { result == head / 7 }

  scaled(head, 9363)
}

// The square root as 32 straight lines: one for each 256 of head up to 4,608, and then one for each
// 4,096. Each was found by a search, to give the root or 1 more.
const root_bases: Table = [
  6, 11, 13, 15, 17, 19, 21, 22, 24, 25, 26, 28, 29, 30, 31, 32,
  33, 34, 40, 51, 60, 68, 76, 82, 88, 94, 99, 104, 109, 114, 118, 121,
]

const root_slopes: Table = [
  2675, 1490, 1261, 1093, 964, 863, 781, 745, 683, 656, 631, 585, 565, 546, 529, 512,
  497, 482, 410, 322, 274, 241, 216, 200, 187, 175, 166, 158, 151, 144, 139, 136,
]

const root_base_bytes = narrowed(root_bases)

fn narrowed(entries: Table) -> [u8; line_count] {
  var bytes = [u8(0); line_count]
  for k in 0..line_count { bytes[k] = u8(entries[k]) }
  bytes
}

// AVX-512 looks a u16 up among 32 in one instruction, and other processors are quicker with bytes.
// Asking is also what gives the callers a version for AVX-512, which is over twice as fast.
inline fn root_base(line: masks.Lane32) -> u16 {
  claim result == root_bases[line]
  claim never panics
  claim terminates

  if has_avx512() { root_bases[line] } else { root_base_bytes[line] }
}

// Twice the square root. It's only exact where it's less than the amount that would level the lock.
inline fn sluice_rate(head: u16) -> u16 {
  claim if 189 <= head <= greatest_head + greatest_flow { result == 2 * Int(head).isqrt() }
  claim if head < 189 { result >= head / 7 }

  line = Int(min(head >> 8, (head >> 12) + 17) & 31)
  root = root_base(line) +% scaled(head, root_slopes[line])
  prove if 189 <= head <= greatest_head + greatest_flow {
    root < 255 and (root - 1) * (root - 1) <= head < (root + 1) * (root + 1)
  } by bits

  if root *% root > head { root +% root -% 2 } else { root +% root }
}
