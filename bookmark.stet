// Remembers how far a search got, so that a long record isn't searched afresh after each write.

import ./searching

must not panic

// A ring can't allocate, so this is all the room that it has to remember a pattern.
const max_pattern_size = 64

// Searching fewer bytes than this again is quicker than keeping track of them.
const min_offset = 256

// No match of the pattern starts before `offset`. So an offset of 0 says nothing.
pub type Bookmark { offset: Size, pattern_size: Size, pattern: [u8; max_pattern_size] }
  where pattern_size <= max_pattern_size

pub fn Bookmark.new() -> Bookmark {
  Bookmark { offset: 0, pattern_size: 0, pattern: [0; max_pattern_size] }
}

// Whether it's right about these bytes, and will be whatever is added after them.
pub spec fn Bookmark.is_true_of(self, bytes: [u8]) -> Bool {
  @offset == 0
    or (@offset + @pattern_size - 1 <= bytes.size
      and searching.is_absent(bytes, @pattern[..@pattern_size], 0, @offset))
}

pub inline fn Bookmark.is_set(self) -> Bool { @offset > 0 }

// Returns where a search for `pattern` can start.
pub fn Bookmark.offset_for(self, pattern: [u8]) -> Size {
  if @is_for(pattern) { @offset } else { 0 }
}

// Notes that no match of `pattern` starts before `offset`, if that's worth it and there's room.
pub inline fn Bookmark.set(edit self, pattern: [u8], offset: Size) {
  if offset < min_offset or pattern.size > max_pattern_size { return }

  if not @is_for(pattern) {
    for i, byte in pattern { @pattern[i] = byte }
    @pattern_size = pattern.size
  }

  @offset = offset
}

// Keeps its place when the first `length` bytes are consumed.
pub inline fn Bookmark.consume(edit self, length: Size) {
  if @is_set() { @offset = max(@offset - length, 0) }
}

// What `consume` leaves is true of the bytes that remain.
pub proof fn Bookmark.holds_of_rest(self, bytes: [u8], length: Size) {
  require length <= bytes.size, @is_true_of(bytes)
  claim Bookmark { ..self, offset: max(@offset - length, 0) }.is_true_of(bytes[length..])
}

fn Bookmark.is_for(self, pattern: [u8]) -> Bool { @pattern[..@pattern_size] == pattern }
