// Ways to copy one slice that are faster than `copy_from` for some sizes.

must not panic

pub const max_short_size = 128

// Copies up to `max_size` bytes, which should be a constant.
//
// When sizes vary, a short copy spends most of its time on mispredicted branches. So this has few
// of them, and makes the same moves for a wide range of sizes, by letting the moves overlap.
pub inline fn copy_short(edit to: [u8], from: [u8], max_size: Size = max_short_size) {
  require to.size == from.size, from.size <= max_size, max_size <= max_short_size
  tested claim to == from

  if from.size >= 16 {
    copy_overlapping(edit to, from, 16, max_size)
  } else if from.size >= 4 {
    copy_overlapping(edit to, from, 4, 16)
  } else if from.size >= 2 {
    // The pair goes last, and in one store. A caller that loads it as a number would otherwise
    // have to wait for two stores to reach the cache.
    to[from.size - 1] = from[from.size - 1]
    to.store_le16(0, from.load_le16(0))
  } else if from.size == 1 {
    to[0] = from[0]
  }
}

// Makes as many moves of `width` bytes as `max_size` bytes need. One that would pass the end is
// pulled back.
inline fn copy_overlapping(edit to: [u8], from: [u8], width: Size, max_size: Size) {
  require to.size == from.size, 0 < width <= from.size <= max_size <= max_short_size

  last = from.size - width
  for offset in 0..max_size - width by width {
    at = min(offset, last)
    to[at..at + width].copy_from(from[at..at + width])
  }

  to[last..last + width].copy_from(from[last..last + width])
}
