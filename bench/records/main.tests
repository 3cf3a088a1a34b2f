test "both parsers see every record that's on the wire" {
  for load in loads {
    wire = random_records(load)
    var expected = Tally {}, rest = wire[..]
    while rest.cut_bytes(load.delimiter) is (record, some(after)) {
      expected.add(record)
      rest = after
    }

    expect read_records(load, wire) == expected and peek_and_search(load, wire) == expected
  }
}
