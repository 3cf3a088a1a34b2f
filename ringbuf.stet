// A fixed-size queue of bytes, for passing them from a producer to a consumer.
//
// The storage wraps around, so a request may fall partly at its end and partly at its start. Each
// call copies at most those two slices, and only `Ring.new` allocates.
//
// The calls on bytes come first. `write`, `read` and `peek` are inlined, and have fast paths for
// short or aligned requests that fit in one slice. `write_any` and `peek_any` handle the others.
//
// Then come `read_record` and `closing_read`, which use those calls to cut the bytes into records
// at a delimiter, and to drop any that's too long. The spec functions that claims use are last.

pub module

import ./bookmark { Bookmark }
import ./copying { max_short_size, row_size }
import ./searching

must not panic

// A slide moves at most this many bytes, so that no write takes long for its size.
const max_slide_size = 4096

// A slide moves its bytes over this many times their own length, so slides add little copying.
const min_slide_ratio = 16

// The waiting bytes are the `count` at `start` in the storage, wrapping around its end.
//
// `read_position` is how many bytes have been consumed, modulo the capacity. It's the same as
// `start` until a write slides the waiting bytes back to the front of the storage.
//
// `is_dropping` says that `read_record` has dropped the start of an overlong record, and that
// neither its delimiter nor a closing read has ended it yet.
//
// `bookmark` is how far `read_record` has searched the waiting bytes. It never changes an answer.
pub type Ring {
  storage: List<u8>,
  start: Size,
  pub readonly read_position: Size,
  pub readonly count: Size,
  is_dropping: Bool = false,
  bookmark: Bookmark = Bookmark.new(),
}
  where count <= storage.size,
    start < storage.size or start == 0,
    read_position < storage.size or read_position == 0
  claim @bookmark.is_true_of((@storage[@start..] + @storage[..@start])[..@count])
  claim every pub method { @capacity() == (old self).capacity() }
  claim every pub method except [read_record, closing_read] { @is_dropping == old @is_dropping }

// What `read_record` or `closing_read` did.
pub type RecordAnswer =
  // It copied a record of this length to the buffer, and consumed it and any delimiter.
  | record(length: Size)
  // It dropped this many bytes of an overlong record, including the delimiter if that ended it. A
  // closing read may end one with 0.
  | too_long(dropped: Size, has_ended: Bool)
  // There was nothing to hand over or drop. The ring has room for another byte.
  | not_yet
  // The delimiter is empty, or longer than the capacity.
  | bad_delimiter

// Makes an empty ring. The capacity needn't be a power of two, and all of it can be used.
pub fn Ring.new(capacity: Size) -> Ring {
  claim result.capacity() == capacity and result.contents().size == 0
  claim result.read_position == 0 and not result.is_dropping_a_record()

  Ring { storage: List.filled(capacity, u8(0)), start: 0, read_position: 0, count: 0 }
}

pub fn Ring.capacity(self) -> Size {
  claim terminates
  claim never allocates
  claim never frees

  @storage.size
}

pub fn Ring.free_space(self) -> Size {
  claim result == @capacity() - @contents().size
  claim terminates
  claim never allocates
  claim never frees

  @storage.size - @count
}

pub fn Ring.is_empty(self) -> Bool {
  claim result == (@contents().size == 0)
  claim terminates
  claim never allocates
  claim never frees

  @count == 0
}

pub fn Ring.is_full(self) -> Bool {
  claim result == (@contents().size == @capacity())
  claim terminates
  claim never allocates
  claim never frees

  @count == @storage.size
}

// Adds as many of the bytes as fit, and returns how many that was. The caller keeps the rest.
pub inline fn Ring.write(edit self, bytes: [u8]) -> Size {
  claim result == min(bytes.size, (old self).free_space())
  claim @contents() == (old self).contents() + bytes[..result]
  claim @read_position == old @read_position

  // The waiting bytes stay where they are, unless there are few. This is the limit that README.md
  // promises, so it's written out, and doesn't follow a change to `max_slide_size`.
  claim @start == old @start or old @count <= 4096
  claim before copying.slide_to_front(_, _, size) { size <= 4096 }

  // A slide counts as one of the two slices.
  claim copying.slices_copied() <= 2
  claim copying.were_copied_as_slices(bytes[..result], @capacity() - @start - old @count)
  claim @start == old @start or old @count == 0 or copying.slide_to_front called

  claim never panics
  claim terminates
  claim never allocates
  claim never frees

  // If the waiting bytes don't wrap, all that follows them is free, so it can take a whole row.
  end = @start + @count
  if bytes.size <= row_size and end + row_size <= @storage.size {
    copying.fill_row(edit @storage[end..end + row_size], bytes)
    @count += bytes.size
    return bytes.size
  }

  fits = end + bytes.size <= @storage.size
  if copying.is_long_and_aligned(end, bytes.size) and fits and not @should_slide() {
    copying.copy_slice(edit @storage[end..end + bytes.size], bytes, end)
    @count += bytes.size
    return bytes.size
  }

  @write_any(bytes)
}

fn Ring.write_any(edit self, bytes: [u8]) -> Size {
  if @should_slide() {
    copying.slide_to_front(edit @storage, @start, @count)
    @start = 0
  }

  accepted = min(bytes.size, @free_space())
  end = @position_after(@start, @count)
  until_wrap = @storage.size - end
  if accepted <= until_wrap {
    copying.copy_slice(edit @storage[end..end + accepted], bytes[..accepted], end)
  } else {
    copying.copy_plain(edit @storage[end..], bytes[..until_wrap])
    copying.copy_plain(edit @storage[..accepted - until_wrap], bytes[until_wrap..accepted])
  }

  @count += accepted
  accepted
}

// Whether to move the waiting bytes to the front of the storage before a write. While the consumer
// keeps up, that keeps a large ring within its first few pages, and so in the fastest cache.
//
// The write still copies at most two slices: these bytes don't wrap, and once they're at the front,
// nor can the new ones.
fn Ring.should_slide(self) -> Bool {
  @count <= max_slide_size
    and @count * min_slide_ratio < @start
    and @start + @count <= @storage.size
}

// Moves the oldest bytes to the start of `out`, until it's full or the ring is empty, and returns
// how many that was. The rest of `out` is left alone.
pub inline fn Ring.read(edit self, edit out: [u8]) -> Size {
  claim result == min(out.size, old @count)
  claim out == (old self).contents()[..result] + (old out)[result..]
  claim @contents() == (old self).contents()[result..]
  claim @read_position == (old @read_position + result) % max(@capacity(), 1)
  claim @storage == old @storage
  claim copying.slices_copied() <= 2
  claim copying.were_copied_as_slices(out[..result], @capacity() - old @start)
  claim never panics
  claim terminates
  claim never allocates
  claim never frees

  rows_end = @start + max_short_size
  if out.size <= max_short_size and out.size <= @count and rows_end < @storage.size {
    copying.copy_from_rows(edit out, @storage[@start..rows_end])

    // This repeats `discard` for speed. Here the bytes are known to be waiting and not to wrap, and
    // testing that again takes up to 3% more instructions. Sharing a helper was no better.
    proof @bookmark.holds_of_rest(@contents(), out.size)
    @read_position = @position_after(@read_position, out.size)
    @start += out.size
    @count -= out.size
    @bookmark.consume(out.size)
    return out.size
  }

  end = @start + out.size
  if copying.is_long_and_aligned(@start, out.size) and out.size <= @count and end <= @storage.size {
    copying.copy_slice(edit out, @storage[@start..end], @start)
    return @discard(out.size)
  }

  @discard(@peek_any(edit out))
}

// Like `read`, but leaves the bytes in the ring.
pub inline fn Ring.peek(self, edit out: [u8]) -> Size {
  claim result == min(out.size, @count)
  claim out == @contents()[..result] + (old out)[result..]
  claim copying.slices_copied() <= 2
  claim copying.were_copied_as_slices(out[..result], @capacity() - @start)
  claim never panics
  claim terminates
  claim never allocates
  claim never frees

  // This doesn't use rows, since the caller is about to load these bytes (see `fill_row`).
  end = @start + out.size
  if out.size <= max_short_size and out.size <= @count and end <= @storage.size {
    copying.copy_slice(edit out, @storage[@start..end], @start)
    return out.size
  }

  @peek_any(edit out)
}

fn Ring.peek_any(self, edit out: [u8]) -> Size {
  copied = min(out.size, @count)
  @copy_out(@start, edit out[..copied])
  copied
}

// Like `peek`, but starts `offset` bytes past the oldest. Returns 0 at or past the end.
pub fn Ring.peek_at(self, offset: Size, edit out: [u8]) -> Size {
  claim result == min(out.size, max(@count - offset, 0))
  claim out == @contents()[min(offset, @count)..][..result] + (old out)[result..]
  claim copying.slices_copied() <= 2
  claim copying.were_copied_as_slices(out[..result], @capacity() - @start - offset)
  claim never panics
  claim terminates
  claim never allocates
  claim never frees

  if offset >= @count { return 0 }

  copied = min(out.size, @count - offset)
  @copy_out(@position_after(@start, offset), edit out[..copied])
  copied
}

// Fills `out` from `position` in the storage, wrapping around its end.
inline fn Ring.copy_out(self, position: Size, edit out: [u8]) {
  require position <= @storage.size, out.size <= @storage.size

  until_wrap = @storage.size - position
  if out.size <= until_wrap {
    copying.copy_slice(edit out, @storage[position..position + out.size], position)
  } else {
    copying.copy_plain(edit out[..until_wrap], @storage[position..])
    copying.copy_plain(edit out[until_wrap..], @storage[..out.size - until_wrap])
  }
}

// Drops the oldest `length` bytes, or all of them if fewer are waiting. Returns how many it
// dropped.
pub inline fn Ring.discard(edit self, length: Size) -> ignorable Size {
  claim result == min(length, old @count)
  claim @contents() == (old self).contents()[result..]
  claim @read_position == (old @read_position + result) % max(@capacity(), 1)
  claim @storage == old @storage
  claim copying.slices_copied() == 0
  claim never panics
  claim terminates
  claim never allocates
  claim never frees

  dropped = min(length, @count)
  proof @bookmark.holds_of_rest(@contents(), dropped)
  @read_position = @position_after(@read_position, dropped)
  @start = @position_after(@start, dropped)
  @count -= dropped
  @bookmark.consume(dropped)
  dropped
}

// Returns the offset of the first match of `pattern` that starts at `offset` or later. Both count
// from the oldest byte. A match lies wholly in the waiting bytes, and an empty pattern has none.
pub inline fn Ring.find(self, pattern: [u8], offset: Size = 0) -> Size? {
  claim if pattern.is_empty() {
    result is none
  } else {
    searching.is_first_match(result, @contents(), pattern, offset)
  }

  claim copying.slices_copied() == 0
  claim never panics
  claim terminates
  claim never allocates
  claim never frees

  if pattern.is_empty() or pattern.size > @count - offset { return none }

  // `read_record` usually passes a constant 0, and so doesn't wait for the arithmetic.
  position = if offset == 0 { @start } else { @position_after(@start, offset) }
  proof searching.matches_in_rest(
    @contents(),
    offset,
    (@storage[position..] + @storage)[..@count - offset],
    pattern,
  )
  offset + try searching.find(@storage[position..], @storage, @count - offset, pattern)
}

// Moves the bytes before the first `delimiter` to the start of `out`, and consumes the delimiter.
//
// A record has to fit in `out`, and in the ring along with its delimiter. A longer one is dropped
// whole, which takes several calls if it's still arriving. Only a `:record` changes `out`.
pub inline fn Ring.read_record(edit self, delimiter: [u8], edit out: [u8]) -> RecordAnswer {
  spec before = old self
  spec buffer_size = old out.size
  spec known = before.count - (delimiter.size - 1)

  claim result == match before.shared_answer(delimiter, buffer_size) {
    some(answer) => answer
    none if known <= 0 or before.can_hand_over(known, delimiter, buffer_size) => :not_yet
    none => :too_long(dropped: known, has_ended: false)
  }

  claim @is_left_by(result, before, delimiter)
  claim out == before.buffer_after(result, old out)

  // The link can't stall: either there's room, or the call made some.
  claim if result is not :bad_delimiter { not @is_full() }
  claim @read_position == (old @read_position + old @count - @count) % max(@capacity(), 1)
  claim @storage == old @storage
  claim copying.slices_copied() <= if result is :record(_) { 2 } else { 0 }
  claim if result is :record(length) {
    copying.were_copied_as_slices(out[..length], @capacity() - old @start)
  }

  claim never panics
  claim terminates
  claim never allocates
  claim never frees

  if @is_bad_delimiter(delimiter) { return :bad_delimiter }

  limit = @record_limit(delimiter, out)
  if @find_delimiter(delimiter) is some(length) {
    return @end_record(length, delimiter.size, limit, edit out)
  }

  // The newest bytes may be the start of a delimiter. Those before them are surely in the record.
  known = max(@count - (delimiter.size - 1), 0)
  if not @is_overlong(known, limit) or known == 0 {
    @bookmark.set(delimiter, known)
    return :not_yet
  }

  @is_dropping = true
  :too_long(dropped: @discard(known), has_ended: false)
}

// Like `read_record`, but for when no more bytes are coming, so those after the last delimiter are
// a record too. Call it until it answers `:not_yet`, which leaves the ring ready for a new stream.
pub fn Ring.closing_read(edit self, delimiter: [u8], edit out: [u8]) -> RecordAnswer {
  spec before = old self
  spec buffer_size = old out.size

  claim result == match before.shared_answer(delimiter, buffer_size) {
    some(answer) => answer
    none if before.count == 0 and not before.is_dropping => :not_yet
    none if before.can_hand_over(before.count, delimiter, buffer_size) =>
      :record(length: before.count)
    none => :too_long(dropped: before.count, has_ended: true)
  }

  claim @is_left_by(result, before, delimiter)
  claim out == before.buffer_after(result, old out)

  claim if result is not :bad_delimiter { not @is_full() }
  claim @read_position == (old @read_position + old @count - @count) % max(@capacity(), 1)
  claim @storage == old @storage
  claim copying.slices_copied() <= if result is :record(_) { 2 } else { 0 }
  claim if result is :record(length) {
    copying.were_copied_as_slices(out[..length], @capacity() - old @start)
  }

  claim never panics
  claim terminates
  claim never allocates
  claim never frees

  if @is_bad_delimiter(delimiter) { return :bad_delimiter }

  limit = @record_limit(delimiter, out)
  if @find_delimiter(delimiter) is some(length) {
    return @end_record(length, delimiter.size, limit, edit out)
  }

  // The waiting bytes are the last record. One that's being dropped has to end even if none of it
  // is left.
  if @is_empty() and not @is_dropping { return :not_yet }
  @end_record(@count, 0, limit, edit out)
}

// Hands over the record in the oldest `length` bytes, or drops it if it's overlong. Either way, it
// consumes the record and the `delimiter_size` bytes after it.
inline fn Ring.end_record(
  edit self,
  length: Size,
  delimiter_size: Size,
  limit: Int,
  edit out: [u8],
) -> RecordAnswer {
  proved require length + delimiter_size <= @count, limit <= out.size

  if @is_overlong(length, limit) {
    @is_dropping = false
    return :too_long(dropped: @discard(length + delimiter_size), has_ended: true)
  }

  _ = @read(edit out[..length])
  @discard(delimiter_size)
  :record(length: length)
}

// Whether the oldest record is overlong, given that `length` of the waiting bytes are part of it.
// Once its start has been dropped, it's overlong however little of it is left.
inline fn Ring.is_overlong(self, length: Size, limit: Int) -> Bool {
  @is_dropping or length > limit
}

// The length of the longest record that can be handed over.
fn Ring.record_limit(self, delimiter: [u8], out: [u8]) -> Int {
  min(out.size, @capacity() - delimiter.size)
}

inline fn Ring.is_bad_delimiter(self, delimiter: [u8]) -> Bool {
  delimiter.is_empty() or delimiter.size > @capacity()
}

inline fn Ring.find_delimiter(self, delimiter: [u8]) -> Size? {
  if @bookmark.is_set() { @resume_search(delimiter) } else { @find(delimiter) }
}

// This isn't inlined, since an offset that isn't a constant 0 made short records 12% slower.
fn Ring.resume_search(self, delimiter: [u8]) -> Size? {
  @find(delimiter, @bookmark.offset_for(delimiter))
}

// Returns the position that's `offset` bytes past `position`. That's less than two laps from the
// front, so a subtraction does the work of a much slower division.
fn Ring.position_after(self, position: Size, offset: Size) -> Size {
  require position <= @storage.size, offset <= @storage.size

  sum = position + offset
  if sum >= @storage.size { sum - @storage.size } else { sum }
}

// The waiting bytes, oldest first. Only claims can call this.
pub spec fn Ring.contents(self) -> [u8] {
  claim result.size == @count and @count <= @capacity()

  (@storage[@start..] + @storage[..@start])[..@count]
}

// Whether an overlong record has been partly dropped, and hasn't ended. Only claims can call this.
pub spec fn Ring.is_dropping_a_record(self) -> Bool { @is_dropping }

// The rest is what `read_record` and `closing_read` both claim. It checks their code, so it mustn't
// call their helpers.

// The answer that both give if the delimiter is bad, or if a whole one is waiting. Otherwise it's
// none, and each has a rule of its own.
spec fn Ring.shared_answer(self, delimiter: [u8], buffer_size: Int) -> RecordAnswer? {
  if delimiter.size == 0 or delimiter.size > @capacity() { return :bad_delimiter }

  length = try @contents().find_bytes(delimiter)
  if @can_hand_over(length, delimiter, buffer_size) { return :record(length: length) }
  :too_long(dropped: length + delimiter.size, has_ended: true)
}

// Whether the oldest `length` bytes fit the limit, and are no part of a record being dropped.
spec fn Ring.can_hand_over(self, length: Int, delimiter: [u8], buffer_size: Int) -> Bool {
  length <= buffer_size and length + delimiter.size <= @capacity() and not @is_dropping
}

// Whether this is the ring that a call leaves, if it was made on `before` and gave this answer.
// Every byte that's consumed is reported.
spec fn Ring.is_left_by(self, answer: RecordAnswer, before: Ring, delimiter: [u8]) -> Bool {
  waiting = before.contents()
  match answer {
    // Only a stream's last record has no delimiter after it.
    :record(length) =>
      @contents() == waiting[min(length + delimiter.size, waiting.size)..] and not @is_dropping
    :too_long(dropped, has_ended) =>
      dropped <= waiting.size and @contents() == waiting[dropped..] and @is_dropping != has_ended
    :not_yet => identical(self, Ring { ..before, bookmark: @bookmark })
    :bad_delimiter => identical(self, before)
  }
}

// What `buffer` holds after a call on this ring gives this answer.
spec fn Ring.buffer_after(self, answer: RecordAnswer, buffer: [u8]) -> [u8] {
  if answer is :record(length) { @contents()[..length] + buffer[length..] } else { buffer }
}
