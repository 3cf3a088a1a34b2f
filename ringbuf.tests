test "a new ring is empty" {
  ring = Ring.new(5)
  expect ring.capacity() == 5 and ring.count == 0 and ring.free_space() == 5
  expect ring.is_empty() and not ring.is_full()
}

test "a write accepts only what fits" {
  var ring = Ring.new(5)
  expect ring.write("abc") == 3
  expect ring.write("defg") == 2
  expect ring.is_full() and ring.write("h") == 0
  expect ring.storage == "abcde".bytes
}

test "a write carries on at the start of the storage" {
  var ring = Ring { storage: copy "...a.".bytes, read_position: 3, count: 1 }
  expect ring.write("bcd") == 3
  expect ring.storage == "cd.ab".bytes and ring.read_position == 3 and ring.count == 4
}

test "a ring with no capacity is both empty and full" {
  var ring = Ring.new(0)
  expect ring.is_empty() and ring.is_full()
  expect ring.write("a") == 0
}

// Every state of every ring of up to 6 bytes. No two bytes of a ring's storage are alike.
fn small_rings() -> List<Ring> {
  var rings = [Ring.new(0)].list()
  for capacity in 1..=6 {
    for read_position in 0..capacity {
      for count in 0..=capacity {
        rings.push(Ring { storage: copy "abcdef".bytes[..capacity], read_position, count })
      }
    }
  }

  rings
}

test "every small write equals writing one byte at a time" {
  for start in small_rings() {
    for length in 0..=7 {
      var ring = copy start, plain = copy start
      bytes = "1234567".bytes[..length]
      expect ring.write(bytes) == plain.plain_write(bytes)
      expect ring == plain
    }
  }
}
