// Compares the ring with two models that share nothing with it, or with the plain ring.

import random
import ../ringbuf { Ring, is_dropping }

type Step = write(List<u8>) | read(u8) | peek(u8) | discard(u8)

// The model knows nothing of positions or wrapping.
test "it behaves like a list with a limit on its size" (capacity: u8, steps: List<Step>) {
  var ring = Ring.new(capacity), model = List<u8>()
  for step in steps {
    match step {
      :write(bytes) => {
        fitting = bytes.first_items(capacity - model.size)
        expect ring.write(bytes) == fitting.size
        model.extend(fitting)
      }
      :read(length) => {
        var out = List.filled(length, u8(0))
        moved = ring.read(edit out)
        expect out[..moved] == model.first_items(length)
        model.remove_range(0, moved)
      }
      :peek(length) => {
        var out = List.filled(length, u8(0))
        copied = ring.peek(edit out)
        expect out[..copied] == model.first_items(length)
      }
      :discard(length) => {
        dropped = ring.discard(length)
        expect dropped == model.first_items(length).size
        model.remove_range(0, dropped)
      }
    }

    expect ring.count == model.size and ring.free_space() == capacity - model.size
    expect ring.is_empty() == model.is_empty() and ring.is_full() == (model.size == capacity)
  }
}

// The model splits the whole stream at once, and knows nothing of rings, bursts or dropping.
test "the records are the same however the stream is cut, and wherever it wraps" (seed: u32) {
  var rng = random.new(seed)
  letters = rng.between(2, 5)
  delimiter = List.filled_by(rng.between(1, 4), _ => u8('a' + rng.below(letters)))
  stream = List.filled_by(600, _ => u8('a' + rng.below(letters)))
  var ring = Ring.new(delimiter.size + rng.below(1 << rng.below(9)))
  var out = List.filled(rng.below(1 << rng.below(9)), u8(0))

  var expected = List<List<u8>>(), overlong = 0, rest = stream[..]
  while rest.cut_bytes(delimiter) is (record, some(after)) {
    fits = record.size <= out.size and record.size + delimiter.size <= ring.capacity()
    if fits { expected.push(copy record) } else { overlong += 1 }
    rest = after
  }

  var records = List<List<u8>>(), ended = 0, sent = 0, reported = 0
  longest_burst = 1 << rng.below(9)
  while sent < stream.size {
    accepted = ring.write(stream[sent..].first_items(rng.between(1, longest_burst)))
    expect accepted > 0
    sent += accepted
    loop {
      match ring.read_record(delimiter, edit out) {
        :record(length) => {
          records.push(copy out[..length])
          reported += length + delimiter.size
        }
        :too_long(dropped, has_ended) => {
          reported += dropped
          ended += Int(has_ended)
        }
        :not_yet | :bad_delimiter => break
      }
    }

    expect reported + ring.count == sent
  }

  expect records == expected and ended == overlong

  // The stream ends, so what's after its last delimiter is a record too.
  limit = min(out.size, ring.capacity() - delimiter.size)
  waiting = ring.count
  answer = ring.closing_read(delimiter, edit out)
  if rest.is_empty() {
    expect answer == :not_yet
  } else if rest.size <= limit {
    expect answer == :record(length: rest.size) and out[..rest.size] == rest
  } else {
    expect answer == :too_long(dropped: waiting, has_ended: true)
  }

  expect ring.is_empty() and not is_dropping(ring)
}
