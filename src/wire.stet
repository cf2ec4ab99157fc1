// The protocol's messages. Numbers are big-endian.
//
//   query:  'Q', id (4 bytes), record type (1 byte), name
//   reply:  'R', id (4 bytes), status (1 byte), records
//   record: size (2 bytes), value

const query_marker: u8 = 'Q'
const reply_marker: u8 = 'R'
const header_size = 6
const answer_offset = 5
const max_name_size = 255

pub const max_query_size = header_size + max_name_size
pub const max_reply_size = 4096
pub const truncated_reply_size = header_size

pub table RecordType | code: u8 {
  ipv4               | 1
  ipv6               | 2
  text               | 3
}

table Status   | code: u8 {
  found        | 0
  no_such_name | 1
  no_records   | 2
  truncated    | 3
}

// `name` is in lower case.
pub data Query { id: u32, record_type: RecordType, name: Text }

// The part of a reply that follows the id, which is the same for everyone who asks.
pub type Answer { pub readonly bytes: List<u8> }
  claim 1 <= @bytes.size <= max_reply_size - answer_offset
  claim @bytes[0] != Status.truncated.code

pub const no_such_name = Answer { bytes: [Status.no_such_name.code] }
pub const no_records = Answer { bytes: [Status.no_records.code] }

// Begins an answer whose records are still to be added.
pub fn Answer.new() -> Answer { Answer { bytes: [Status.found.code] } }

// Returns false, and adds nothing, if the reply would be over `max_reply_size`.
pub fn Answer.add_record(edit self, value: [u8]) -> Bool {
  if @reply_size() + 2 + value.size > max_reply_size { return false }
  @bytes.put_be16(u16(value.size))
  @bytes.extend(value)
  true
}

// The size of the reply that holds this answer.
pub fn Answer.reply_size(self) -> Size { answer_offset + @bytes.size }

fn is_label(label: [u8]) -> Bool {
  not label.is_empty() and label.all(c => c.is_letter() or c.is_digit() or c is '-' | '_')
}

// A name is up to 255 letters, digits, - and _, with single dots between them.
spec fn is_name(bytes: [u8]) -> Bool {
  bytes.size <= 255 and every label in bytes.parts('.') {
    label.size >= 1 and every c in label { c is 'a'..='z' | 'A'..='Z' | '0'..='9' | '-' | '_' }
  }
}

// Shows that a name is valid UTF-8, so none is refused for that.
proof fn ascii_parts_make_ascii(bytes: [u8]) {
  require every part in bytes.parts('.') {
    every c in part { c < 128 }
  }

  claim every c in bytes { c < 128 }

  if bytes.find('.') is some(dot) { ascii_parts_make_ascii(bytes[dot + 1..]) }
}

// Returns the name in lower case, or none if it isn't a name.
pub fn parse_name(bytes: [u8]) -> Text? {
  claim (result is not none) == is_name(bytes)
  claim if result is some(name) { name.bytes == bytes.lower_ascii() }

  if bytes.size > max_name_size or not bytes.split('.').all(is_label) { return none }
  proof ascii_parts_make_ascii(bytes)
  (try bytes.utf8()).lower_ascii()
}

// A reply never parses as a query, so two servers can't be set to answer each other for ever.
pub fn parse_query(packet: [u8]) -> Query? {
  claim (result is not none)
    == (packet.size > 6 and packet[0] == 'Q' and 1 <= packet[5] <= 3 and is_name(packet[6..]))
  claim if result is some(query) {
    packet.be32(1) == query.id
      and packet[5] == query.record_type.code
      and packet[6..].lower_ascii() == query.name.bytes
  }

  claim if result is not none { packet.size <= max_query_size }

  if packet.size <= header_size or packet[0] != query_marker { return none }
  Query {
    id: try packet.be32(1),
    record_type: try RecordType.all.first_where(each => each.code == packet[5]),
    name: try parse_name(packet[header_size..]),
  }
}

pub fn reply(id: u32, answer: Answer) -> List<u8> {
  claim result.size == answer_offset + answer.bytes.size and result[answer_offset..] == answer.bytes
  claim result[0] == 'R' and result.be32(1) == id

  var bytes: List<u8> = [reply_marker]
  bytes.put_be32(id)
  bytes.extend(answer.bytes)
  bytes
}

// Stands in for an answer that was refused, and tells the client to ask again over TCP.
pub fn truncated_reply(id: u32) -> List<u8> {
  var bytes: List<u8> = [reply_marker]
  bytes.put_be32(id)
  bytes.push(Status.truncated.code)
  bytes
}
