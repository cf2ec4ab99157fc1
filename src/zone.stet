// Builds a zone from lines of `NAME TYPE VALUE`, and answers queries from it. zone_file.stet gets
// those lines from the file.
import addr
import ./wire { Answer, Query, RecordType }

const byte_order_mark = "\u{feff}"

pub type Zone {
  names: Set<Text> = Set(),
  sets: Map<(Text, RecordType), RecordSet> = Map(),
  pub readonly content_size: Int = 0,
}
  // The bytes in each set's name and answer are added up as they come, since a reload asks often.
  claim @content_size == @sets.map((key, set) => key.0.size + set.answer.bytes.size).sum()

// The records of one name and type, in the file's order.
type RecordSet { first_line_number: Int, answer: Answer }

pub table Problem  | message: Literal {
  no_ending        | "the line has no ending, so the file may have been cut short"
  stray_cr         | "a CR is allowed only right before a line feed"
  no_ending_and_cr | "the line has no ending, and a CR is allowed only right before a line feed"
  not_utf8         | "the line isn't valid UTF-8"
  missing_field    | "expected NAME TYPE VALUE"
  bad_name         | "a name is up to 255 letters, digits, - and _, with single dots between them"
  unknown_type     | "the type must be ipv4, ipv6 or text"
  bad_address      | "the value isn't an address of that type"
  too_large        | "the records of this name and type don't fit in a reply of 4096 bytes"
}

pub data BadLine { line_number: Int, problem: Problem }

BadLine is Shown {
  fn text(self) -> LogLine { "line {@line_number}: {@problem.message}" }
}

pub data EmptyFile {}

EmptyFile is Shown {
  fn text(self) -> LogLine {
    "the file is empty (0 bytes long), so it may still be being written"
  }
}

type Record { name: Text, record_type: RecordType, value: List<u8> }

// The ending is judged first, since a file may be cut in the middle of a character.
//
// A line that has a CR and no ending may be a whole file whose lines end in CR alone, or a CR LF
// that was cut in two. The server can't tell which, so that message names both faults.
fn decode_line(line: [u8]) -> Str fails Problem {
  content = line.strip_suffix("\r\n")
    else line.strip_suffix("\n")
    else fail if line.has('\r') { :no_ending_and_cr } else { :no_ending }
  if content.has('\r') { fail :stray_cr }
  content.utf8() else fail :not_utf8
}

// Returns the first word, and all that follows the spaces after it.
fn cut_word(text: Str) -> (Str, Str) {
  end = text.bytes.find_where(c => c.is_space()) else text.size
  (text[..end], text[end..].trim_start())
}

fn parse_value(record_type: RecordType, text: Str) -> List<u8>? {
  match (record_type, addr.parse(text)) {
    (:text, _) => copy text.bytes
    (:ipv4, some(address)) if address is :v4(_) => address.bytes()
    (:ipv6, some(address)) if address is :v6(_, _) => address.bytes()
    (:ipv4 | :ipv6, _) => none
  }
}

fn parse_record(line: Str) -> Record fails Problem {
  (name_word, rest) = cut_word(line)
  (type_word, value_text) = cut_word(rest)
  if value_text.is_empty() { fail :missing_field }
  name = wire.parse_name(name_word) else fail :bad_name
  record_type = RecordType.from_name(type_word) else fail :unknown_type
  value = parse_value(record_type, value_text) else fail :bad_address
  Record { name, record_type, value }
}

// A name and type have more records than fit in a reply.
type SetTooLarge { first_line_number: Int }

fn Zone.add(edit self, record: Record, line_number: Int) fails SetTooLarge {
  key = (record.name, record.record_type)
  earlier_size = if @sets.get(key) is some(set) {
    record.name.size + set.answer.bytes.size
  } else {
    0
  }

  @names.add(record.name)
  edit set =
    @sets.get_or_insert(key, RecordSet { first_line_number: line_number, answer: Answer() })
  is_added = set.answer.add_record(record.value)
  @content_size += record.name.size + set.answer.bytes.size - earlier_size
  if not is_added {
    fail SetTooLarge { first_line_number: set.first_line_number }
  }
}

// Builds a zone a line at a time, and keeps little else, so a large file needn't be in memory.
pub type Draft {
  pub readonly so_far: Zone = Zone {},
  pub readonly line_count: Int = 0,
  // The first line of any set that's too large. It's reported only if no line is bad in itself.
  first_too_large: Int? = none,
}

pub fn Draft.new() -> Draft { Draft {} }

// Takes a line just as it is in the file, with any ending or byte order mark.
pub fn Draft.add_line(edit self, written: [u8]) fails BadLine {
  claim if succeeds { has_whole_lines(written) }

  @line_count += 1
  text = decode_line(written) catch problem { fail BadLine { line_number: @line_count, problem } }
  line = (if @line_count == 1 { text.trim_prefix(byte_order_mark) } else { text }).trim()
  if line.is_empty() or line.starts_with("#") { return }
  record = parse_record(line) catch problem { fail BadLine { line_number: @line_count, problem } }
  @so_far.add(record, @line_count) catch SetTooLarge { first_line_number } {
    @first_too_large = min(@first_too_large else first_line_number, first_line_number)
  }
}

pub fn Draft.finish(take self) -> Zone fails BadLine | EmptyFile {
  // However a file is read, one with no lines never becomes a zone.
  claim if succeeds { old @line_count != 0 }

  if @line_count == 0 { fail EmptyFile {} }
  if @first_too_large is some(line_number) { fail BadLine { line_number, problem: :too_large } }
  @so_far
}

// There's at least one byte, the last is a line feed, and one follows every CR.
pub spec fn has_whole_lines(bytes: [u8]) -> Bool {
  bytes.last() == '\n'
    and every at in 0..bytes.size - 1 { bytes[at] != '\r' or bytes[at + 1] == '\n' }
}

pub fn Zone.answer(self, query: Query) -> read Answer {
  if @sets.get((query.name, query.record_type)) is some(found) { return found.answer }
  if @names.has(query.name) { wire.no_records } else { wire.no_such_name }
}

// How many pairs of name and type have records.
pub fn Zone.answer_count(self) -> Int { @sets.size }
