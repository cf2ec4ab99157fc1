fn look_up(text: Str, record_type: RecordType, name: Str) -> List<u8> {
  zone = parse(text)
  copy zone.answer(Query { id: 0, record_type, name }).bytes
}

test "an answer has every record of its name and type, in the file's order" {
  text = "# web\n\nWWW ipv4 192.0.2.9\r\nwww text a  # b \n  www\tipv4  192.0.2.1\nwww ipv6 ::1"
  expect look_up(text, :ipv4, "www") == [0, 0, 4, 192, 0, 2, 9, 0, 4, 192, 0, 2, 1]
  expect look_up(text, :text, "www") == concat([[0, 0, 6], "a  # b"])
  expect look_up(text, :ipv6, "www") == concat([[0, 0, 16], List.filled(15, u8(0)), [1]])
}

expect look_up("www text hi", :ipv4, "www") == [2]
expect look_up("www text hi", :text, "ww") == [1]
expect look_up("", :text, "www") == [1]

expect parse("# one\nwww text") fails BadLine { line_number: 2, problem: :missing_field }
expect parse("www. text hi") fails BadLine { line_number: 1, problem: :bad_name }
expect parse("www mx hi") fails BadLine { line_number: 1, problem: :unknown_type }
expect parse("www ipv4 ::1") fails BadLine { line_number: 1, problem: :bad_address }
expect parse("www ipv6 192.0.2.1") fails BadLine { line_number: 1, problem: :bad_address }
expect parse("www ipv4 192.0.2") fails BadLine { line_number: 1, problem: :bad_address }

test "records that don't fit in one reply are reported at the first of them" {
  text = "a text hi\n{"www text {"x".repeat(2044)}\n".repeat(2)}"
  expect parse(text) fails BadLine { line_number: 2, problem: :too_large }
}
