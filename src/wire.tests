fn query_packet(type_code: u8, name: [u8]) -> List<u8> {
  concat([['Q', 1, 2, 3, 4, type_code], name])
}

test "a query has an id, a record type and a name, whose case is ignored" {
  expect parse_query(query_packet(2, "_Mail-1.Example"))
    == Query { id: 0x0102_0304, record_type: :ipv6, name: "_mail-1.example" }
}

test "a name has from 1 to 255 bytes" {
  expect parse_query(query_packet(1, "a".repeat(each(1, 255)))) is not none
  expect parse_query(query_packet(1, "a".repeat(each(0, 256)))) is none
}

test "a packet with a bad name, record type or marker isn't a query" {
  expect parse_query(query_packet(1, each(".", "a.", ".a", "a..b", "a b", "a\0", "é"))) is none
  expect parse_query(query_packet(each(0, 4, 255), "a")) is none
  expect parse_query(['R', 1, 2, 3, 4, 1, 'a']) is none
}

test "a reply has the id, a status and each record" {
  var answer = Answer()
  expect answer.add_record("hi") and answer.add_record("!")
  expect reply(0x0102_0304, answer) == ['R', 1, 2, 3, 4, 0, 0, 2, 'h', 'i', 0, 1, '!']
  expect reply(7, no_such_name) == ['R', 0, 0, 0, 7, 1]
  expect reply(7, no_records) == ['R', 0, 0, 0, 7, 2]
  expect truncated_reply(7) == ['R', 0, 0, 0, 7, 3]
}

test "a reply has at most 4096 bytes" {
  var largest = Answer()
  expect not largest.add_record(List.filled(each(4089, 65_536), u8('x')))
  expect largest.add_record(List.filled(4088, u8('x')))
  expect reply(7, largest).size == 4096
}
