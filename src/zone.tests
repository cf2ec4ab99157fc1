import ./zone_file { parse }

fn look_up(text: Str, record_type: RecordType, name: Str) -> List<u8> {
  zone = parse(text)
  copy zone.answer(Query { id: 0, record_type, name }).bytes
}

test "an answer has every record of its name and type, in the file's order" {
  text = "# web\n\nWWW ipv4 192.0.2.9\r\nwww text a  # b \n  www\tipv4  192.0.2.1\nwww ipv6 ::1\n"
  expect look_up(text, :ipv4, "www") == [0, 0, 4, 192, 0, 2, 9, 0, 4, 192, 0, 2, 1]
  expect look_up(text, :text, "www") == concat([[0, 0, 6], "a  # b"])
  expect look_up(text, :ipv6, "www") == concat([[0, 0, 16], List.filled(15, u8(0)), [1]])
}

expect look_up("www text hi\n", :ipv4, "www") == [2]
expect look_up("www text hi\n", :text, "ww") == [1]
expect look_up("\n", :text, "www") == [1]

expect parse("# one\nwww text\n") fails BadLine { line_number: 2, problem: :missing_field }
expect parse("www. text hi\n") fails BadLine { line_number: 1, problem: :bad_name }
expect parse("www mx hi\n") fails BadLine { line_number: 1, problem: :unknown_type }
expect parse("www ipv4 ::1\n") fails BadLine { line_number: 1, problem: :bad_address }
expect parse("www ipv6 192.0.2.1\n") fails BadLine { line_number: 1, problem: :bad_address }
expect parse("www ipv4 192.0.2\n") fails BadLine { line_number: 1, problem: :bad_address }

test "records that don't fit in one reply are reported at the first of them" {
  text = "a text hi\n{"www text {"x".repeat(2044)}\n".repeat(2)}"
  expect parse(text) fails BadLine { line_number: 2, problem: :too_large }
}

test "of several faults, a line that's bad in itself is reported, or else the earliest records" {
  long = "x".repeat(2044)
  text = "a text {long}\nb text {long}\nb text {long}\na text {long}\nc text {long}{long}x\n"
  expect parse(text) fails BadLine { line_number: 1, problem: :too_large }
  expect parse(text + "d mx 1\n") fails BadLine { line_number: 6, problem: :unknown_type }
}

const example_zone: [u8] = embed "../example.zone"

test "example.zone is read as README.md shows, with or without a byte order mark" {
  text = each("", "\u{feff}") + example_zone.utf8_lossy()
  expect look_up(text, :ipv4, "www.example") == [0, 0, 4, 192, 0, 2, 1, 0, 4, 192, 0, 2, 2]
  expect look_up(text, :text, "www.example") == concat([[0, 0, 24], "Hello from the zone file"])
}

// There are few names, so that lines often share one. Some are a part of another.
table Name | spelling: Str {
  short    | "a"
  child    | "a.b"
  parent   | "b"
  longer   | "a-b"
}

data Line { name: Name, is_upper_case: Bool, record_type: RecordType, number: u8 }

// Returns the line's value as it's written in the file, and as it's sent.
fn Line.value(self) -> (Text, List<u8>) {
  match @record_type {
    :ipv4 => ("10.0.0.{@number}", [10, 0, 0, @number])
    :ipv6 => ("::{Int(@number).hex(2)}", concat([List.filled(15, u8(0)), [@number]]))
    :text => ("é # {@number}", copy "é # {@number}".bytes)
  }
}

fn Line.written(self) -> Text {
  name = if @is_upper_case { @name.spelling.upper_ascii() } else { @name.spelling }
  "{name} {@record_type.name} {@value().0}\n"
}

fn expected_answer(lines: [Line], name: Name, record_type: RecordType) -> List<u8> {
  if not lines.any(line => line.name == name) { return [1] }
  found = lines.filter(line => line.name == name and line.record_type == record_type)
  if found.is_empty() { return [2] }
  concat([[0], found.flat_map(line => concat([[0, u8(line.value().1.size)], line.value().1]))])
}

test "every lookup agrees with a plain search of the lines" (lines: List<Line>) {
  text = lines.map(line => line.written()).join("")
  if lines.is_empty() {
    expect parse(text) fails EmptyFile {}
    return
  }

  if lines.any(line => 5 + expected_answer(lines, line.name, line.record_type).size > 4096) {
    expect parse(text) fails BadLine { problem: :too_large, .. }
    return
  }

  for name in Name.all {
    for record_type in RecordType.all {
      expect look_up(text, record_type, name.spelling) == expected_answer(lines, name, record_type)
    }
  }

  zone = parse(text)
  expect zone.content_size == zone.sets.map((key, set) => key.0.size + set.answer.bytes.size).sum()
}
