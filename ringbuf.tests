test "a new ring is empty" {
  ring = Ring.new(5)
  expect ring.capacity() == 5 and ring.count == 0 and ring.free_space() == 5
  expect ring.is_empty() and not ring.is_full()
}

test "a write accepts only what fits" {
  var ring = Ring.new(5)
  expect ring.write("abc") == 3
  expect ring.write("defg") == 2
  expect ring.is_full() and ring.write("h") == 0
  expect ring.storage == "abcde".bytes
}

test "a write carries on at the start of the storage" {
  var ring = Ring { storage: copy "...a.".bytes, read_position: 3, count: 1 }
  expect ring.write("bcd") == 3
  expect ring.storage == "cd.ab".bytes and ring.read_position == 3 and ring.count == 4
}

test "a read returns only what's waiting, and leaves the rest of the buffer alone" {
  var ring = Ring.new(5), out = [u8('.'); 4]
  expect ring.write("ab") == 2
  expect ring.read(edit out) == 2 and out[..] == "ab..".bytes
  expect ring.read(edit out) == 0 and out[..] == "ab..".bytes
  expect ring.is_empty() and ring.read_position == 2
}

test "a read carries on at the start of the storage" {
  var ring = Ring { storage: copy "cd.ab".bytes, read_position: 3, count: 4 }, out = [u8(0); 3]
  expect ring.read(edit out) == 3 and out[..] == "abc".bytes
  expect ring.read_position == 1 and ring.count == 1
}

test "a peek consumes nothing, and a discard drops the oldest bytes" {
  var ring = Ring.new(5), out = [u8(0); 2]
  expect ring.write("abcde") == 5
  expect ring.peek(edit out) == 2 and out[..] == "ab".bytes and ring.count == 5
  expect ring.discard(1) == 1
  expect ring.peek(edit out) == 2 and out[..] == "bc".bytes
  expect ring.discard(1 << 56) == 4 and ring.is_empty()
}

test "a ring with no capacity is both empty and full" {
  var ring = Ring.new(0), out = [u8(0); 1]
  expect ring.is_empty() and ring.is_full()
  expect ring.write("a") == 0
  expect ring.peek(edit out) == 0 and ring.read(edit out) == 0 and ring.discard(1) == 0
}

// Every state of every ring of up to 6 bytes. No two bytes of a ring's storage are alike.
fn small_rings() -> List<Ring> {
  var rings = [Ring.new(0)].list()
  for capacity in 1..=6 {
    for read_position in 0..capacity {
      for count in 0..=capacity {
        rings.push(Ring { storage: copy "abcdef".bytes[..capacity], read_position, count })
      }
    }
  }

  rings
}

test "every small write equals writing one byte at a time" {
  for start in small_rings() {
    for length in 0..=7 {
      var ring = copy start, plain = copy start
      bytes = "1234567".bytes[..length]
      expect ring.write(bytes) == plain.plain_write(bytes)
      expect ring == plain
    }
  }
}

test "every small peek, read and discard equals taking one byte at a time" {
  for start in small_rings() {
    for length in 0..=7 {
      var out = List.filled(length, u8('.')), plain_out = List.filled(length, u8('.'))
      expect start.peek(edit out) == start.plain_peek(edit plain_out)
      expect out == plain_out

      var ring = copy start, plain = copy start
      out.fill('.')
      plain_out.fill('.')
      expect ring.read(edit out) == plain.plain_read(edit plain_out)
      expect ring == plain and out == plain_out

      (ring, plain) = (copy start, copy start)
      expect ring.discard(length) == plain.plain_discard(length)
      expect ring == plain
    }
  }
}

type Step = write(List<u8>) | read(u8) | peek(u8) | discard(u8)

// The model knows nothing of positions or wrapping.
test "it behaves like a list with a limit on its size" (capacity: u8, steps: List<Step>) {
  var ring = Ring.new(capacity), model = List<u8>()
  for step in steps {
    match step {
      :write(bytes) => {
        fitting = bytes.first_items(capacity - model.size)
        expect ring.write(bytes) == fitting.size
        model.extend(fitting)
      }
      :read(length) => {
        var out = List.filled(length, u8(0))
        moved = ring.read(edit out)
        expect out[..moved] == model.first_items(length)
        model.remove_range(0, moved)
      }
      :peek(length) => {
        var out = List.filled(length, u8(0))
        copied = ring.peek(edit out)
        expect out[..copied] == model.first_items(length)
      }
      :discard(length) => {
        dropped = ring.discard(length)
        expect dropped == model.first_items(length).size
        model.remove_range(0, dropped)
      }
    }

    expect ring.count == model.size and ring.free_space() == capacity - model.size
    expect ring.is_empty() == model.is_empty() and ring.is_full() == (model.size == capacity)
  }
}
