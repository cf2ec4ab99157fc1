// Reads a zone file, which has a `NAME TYPE VALUE` on each line, and answers queries from it.
import addr
import ./wire { Answer, Query, RecordType }

pub type Zone { names: Set<Text>, answers: Map<(Text, RecordType), Answer> }

pub table Problem | message: Literal {
  missing_field   | "expected NAME TYPE VALUE"
  bad_name        | "a name is up to 255 letters, digits, - and _, with single dots between them"
  unknown_type    | "the type must be ipv4, ipv6 or text"
  bad_address     | "the value isn't an address of that type"
  too_large       | "the records of this name and type don't fit in a reply of 4096 bytes"
}

pub data BadLine { line_number: Int, problem: Problem }

BadLine is Shown {
  fn text(self) -> LogLine { "line {@line_number}: {@problem.message}" }
}

type Record { name: Text, record_type: RecordType, value: List<u8> }

// The values of one name and type, in the file's order, and the line that has the first.
type RecordSet { line_number: Int, values: List<List<u8>> = [] }

// Returns the first word, and all that follows the spaces after it.
fn cut_word(text: Str) -> (Str, Str) {
  end = text.bytes.find_where(c => c.is_space()) else text.size
  (text[..end], text[end..].trim_start())
}

fn parse_value(record_type: RecordType, text: Str) -> List<u8>? {
  match (record_type, addr.parse(text)) {
    (:text, _) => copy text.bytes
    (:ipv4, some(address)) if address is :v4(_) => address.bytes()
    (:ipv6, some(address)) if address is :v6(_, _) => address.bytes()
    (:ipv4 | :ipv6, _) => none
  }
}

fn parse_record(line: Str) -> Record fails Problem {
  (name_word, rest) = cut_word(line)
  (type_word, value_text) = cut_word(rest)
  if value_text.is_empty() { fail :missing_field }
  name = wire.parse_name(name_word) else fail :bad_name
  record_type = RecordType.from_name(type_word) else fail :unknown_type
  value = parse_value(record_type, value_text) else fail :bad_address
  Record { name, record_type, value }
}

pub fn parse(text: Str) -> Zone fails BadLine {
  var sets = Map<(Text, RecordType), RecordSet>()
  for index, untrimmed in text.lines() {
    line = untrimmed.trim()
    if line.is_empty() or line.starts_with("#") { continue }
    line_number = index + 1
    record = parse_record(line) catch problem { fail BadLine { line_number, problem } }
    edit set = sets.get_or_insert((record.name, record.record_type), RecordSet { line_number })
    set.values.push(record.value)
  }

  var zone = Zone { names: Set(), answers: Map() }
  for key, set in sets {
    zone.names.add(key.0)
    zone.answers[key] = Answer.of_records(set.values)
      else fail BadLine { line_number: set.line_number, problem: :too_large }
  }

  zone
}

pub fn Zone.answer(self, query: Query) -> read Answer {
  if @answers.get((query.name, query.record_type)) is some(found) { return found }
  if @names.has(query.name) { wire.no_records } else { wire.no_such_name }
}

// How many pairs of name and type have records.
pub fn Zone.answer_count(self) -> Int { @answers.size }

// The bytes in all of those names and their answers.
pub fn Zone.content_size(self) -> Int {
  @answers.map((key, answer) => key.0.size + answer.bytes.size).sum()
}
