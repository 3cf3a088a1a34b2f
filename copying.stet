// Ways to copy one slice that are faster than `copy_from` for some sizes. The ring makes all of its
// copies through this module, so that its claims can count them (`slices_copied`).
//
// A row is 64 bytes, which is one AVX-512 vector. AVX-512 can load or store just the start of a row
// without a branch, and that's what a `copy_from` between a row and a slice becomes.
//
// The functions that use rows fall back on other code if the processor is known to lack AVX-512.
// They don't just ask `has_avx512()`, because in a caller's plain `stet build` that's always false.
// There, a function only gets a version for AVX-512 if it has a loop that fills a local row, so
// each has one, even where a `copy_from` or nothing would give the same answer.

must not panic

pub const row_size = 64
pub const max_short_size = 2 * row_size

// Copies up to `max_size` bytes, which should be a constant.
//
// When sizes vary, a short copy spends most of its time on mispredicted branches. So this has few
// of them, and makes the same moves for a wide range of sizes, by letting the moves overlap.
inline fn copy_short(edit to: [u8], from: [u8], max_size: Size = max_short_size) {
  require to.size == from.size, from.size <= max_size, max_size <= max_short_size
  claim to == from

  if from.size >= 16 {
    copy_overlapping(edit to, from, 16, max_size)
  } else if from.size >= 4 {
    copy_overlapping(edit to, from, 4, 16)
  } else if from.size >= 2 {
    // The pair goes last, and in one store. A caller that loads it as a number would otherwise
    // have to wait for two stores to reach the cache.
    to[from.size - 1] = from[from.size - 1]
    to.store_le16(0, from.load_le16(0))
  } else if from.size == 1 {
    to[0] = from[0]
  }
}

// Makes as many moves of `width` bytes as `max_size` bytes need. One that would pass the end is
// pulled back.
inline fn copy_overlapping(edit to: [u8], from: [u8], width: Size, max_size: Size) {
  require to.size == from.size, 0 < width <= from.size <= max_size <= max_short_size

  last = from.size - width
  for offset in 0..max_size - width by width {
    at = min(offset, last)
    to[at..at + width].copy_from(from[at..at + width])
  }

  to[last..last + width].copy_from(from[last..last + width])
}

// Copies the bytes to the start of a row, and fills the rest with zeros. A load can take its bytes
// straight from a store of a whole row, while after a partial one it has to wait for the cache.
pub simd fn fill_row(edit to: [u8], from: [u8]) {
  require to.size == row_size, from.size <= row_size
  claim to == from + [u8(0); row_size][from.size..]
  claim never panics
  claim terminates

  if has_vectors() and not has_avx512() {
    to.fill(0)
    copy_short(edit to[..from.size], from, row_size)
    return
  }

  var row = [u8(0); row_size]
  for k in 0..row_size { row[k] = 0 }
  row[..from.size].copy_from(from)
  for k in 0..row_size { to[k] = row[k] }
}

// Fills `to` from the start of two rows.
pub simd fn copy_from_rows(edit to: [u8], rows: [u8]) {
  require rows.size == max_short_size, to.size <= max_short_size
  claim to == rows[..old to.size]
  claim never panics
  claim terminates

  if has_vectors() and not has_avx512() {
    copy_short(edit to, rows[..to.size])
    return
  }

  var first = [u8(0); row_size], second = [u8(0); row_size]
  for k in 0..row_size { first[k] = rows[k] }
  for k in 0..row_size { second[k] = rows[row_size + k] }

  middle = min(to.size, row_size)
  to[..middle].copy_from(first[..middle])
  to[middle..].copy_from(second[..to.size - middle])
}

// Whether `copy_long` is the fastest way to copy `size` bytes at `position` in a ring's storage.
//
// The allocator starts a large block at a multiple of 64, so a position that's one too is at the
// start of a cache line. Elsewhere each row would straddle two lines, and `copy_from` is faster.
pub inline fn is_long_and_aligned(position: Size, size: Size) -> Bool {
  size > max_short_size and position % row_size == 0
}

// Copies two rows at a time. With AVX-512, that takes half as many moves as `copy_from` does.
simd fn copy_long(edit to: [u8], from: [u8]) {
  require to.size == from.size, from.size > max_short_size
  claim to == from
  claim never panics
  claim terminates

  if has_vectors() and not has_avx512() {
    to.copy_from(from)
    return
  }

  step = 2 * row_size
  last = from.size - step
  for at in 0..last by step { to[at..at + step].copy_from(from[at..at + step]) }

  // The last two rows may overlap the ones before.
  var first = [u8(0); row_size], second = [u8(0); row_size]
  for k in 0..row_size { first[k] = from[last + k] }
  for k in 0..row_size { second[k] = from[last + row_size + k] }
  for k in 0..row_size { to[last + k] = first[k] }
  for k in 0..row_size { to[last + row_size + k] = second[k] }
}

// Copies any number of bytes, to or from `position` in a ring's storage.
pub inline fn copy_slice(edit to: [u8], from: [u8], position: Size) {
  require to.size == from.size
  claim to == from

  if from.size <= max_short_size {
    copy_short(edit to, from)
  } else if is_long_and_aligned(position, from.size) {
    copy_long(edit to, from)
  } else {
    to.copy_from(from)
  }
}

// A `copy_from` that claims can count. It's for the two sides of a wrap, which are rare, and where
// the extra code of `copy_slice` made the serial link 20% slower.
pub inline fn copy_plain(edit to: [u8], from: [u8]) {
  require to.size == from.size
  claim to == from

  to.copy_from(from)
}

// Moves the `size` bytes at `start` to the front of the storage.
pub inline fn slide_to_front(edit storage: [u8], start: Size, size: Size) {
  require start + size <= storage.size
  claim storage == (old storage)[start..start + size] + (old storage)[size..]

  storage.copy_items(start, 0, size)
}

// How many slices a call has copied. This lists every public function here that copies, and none
// of them may call another.
pub spec fn slices_copied() -> Int {
  fill_row.calls.size
    + copy_from_rows.calls.size
    + copy_slice.calls.size
    + copy_plain.calls.size
    + slide_to_front.calls.size
}

// Whether those copies carried these bytes, in one piece on each side of the wrap. Without this,
// code could keep the count low by moving the bytes in some other way.
pub spec fn were_copied_as_slices(bytes: [u8], until_wrap: Int) -> Bool {
  cut = max(0, min(until_wrap, bytes.size))
  was_copied_whole(bytes[..cut]) and was_copied_whole(bytes[cut..])
}

spec fn was_copied_whole(piece: [u8]) -> Bool {
  piece.size == 0
    or any fill_row(_, from) returned _ { from == piece }
    or any copy_from_rows(to, _) returned _ { to == piece }
    or any copy_slice(_, from, _) returned _ { from == piece }
    or any copy_plain(_, from) returned _ { from == piece }
}
