import ../parsers { Tally }

test "both parsers see every record that's on the wire" {
  for load in loads {
    wire = random_records(load)
    var expected = Tally {}, rest = wire[..]
    while rest.cut_bytes(load.delimiter) is (record, some(after)) {
      expected.add(record)
      rest = after
    }

    var out = List.filled(load.capacity, u8(0))
    expect Parser.read_records.parse_wire(load, wire, edit out[..load.max_record_size]) == expected
    expect Parser.peek_and_search.parse_wire(load, wire, edit out) == expected
  }
}
