// Reads the zone file, in one way at the start and in another for a reload.
//
// Both ways read through `one_version`, which refuses a file that's written meanwhile. Both give
// each line to a `Draft`, which alone judges it, so a bad line gets the same message from either.
//
// They differ because a reload runs beside a server that's answering queries:
// - Memory. The start holds the whole file, and main checks afterwards that the zone fits. A reload
//   has only what the old zone and the tables leave, so it holds one line at a time, and stops as
//   soon as the new zone is too large.
// - Long lines. So a reload has a limit on a line, and the start has none.
// - Pipes. The start takes one. A reload doesn't, since a pipe can be read only once.
// - Waiting. A reload lets queries be answered after each line, and while the disk is slow.
import cores
import io
import streams { LineReader }
import tasks
import ./footprint
import ./one_version { Pass }
import ./zone { BadLine, Draft, EmptyFile, Zone, has_whole_lines }

pub fn read_at_start(path: Path) -> Zone { parse(read_bytes(path)) }

fn read_bytes(path: Path) -> List<u8> {
  file = io.open(path)
  if file.stat().kind is not :file { return file.read_all() }  // A pipe has only one version.
  one_version.read(file, (edit pass) => pass.read_all())
}

pub fn parse(contents: [u8]) -> Zone fails BadLine | EmptyFile {
  claim if succeeds { has_whole_lines(contents) }

  var draft = Draft(), start = 0
  while start < contents.size {
    invariant if start == 0 { draft.line_count == 0 } else { has_whole_lines(contents[..start]) }

    end = if contents[start..].find('\n') is some(at) { start + at + 1 } else { contents.size }
    draft.add_line(contents[start..end])
    start = end
  }

  draft.finish()
}

// `room` is the most `zone_bytes` that the zone may have.
pub fn read_for_reload(path: Path, memory: Int, room: Int) -> Zone {
  claim if succeeds { footprint.zone_bytes(result) <= room }

  cores.without_blocking(() => {
    file = io.open(path)
    one_version.read(file, (edit pass) => parse_within(edit pass, memory, room))
  })
}

fn parse_within(edit pass: Pass, memory: Int, room: Int) -> Zone {
  claim if succeeds { footprint.zone_bytes(result) <= room }

  var draft = Draft(), lines = LineReader.new_fail_fast(footprint.max_line_bytes(memory))
  while pass.next_line(edit lines) {
    // The room is checked only after a line, but a draft of no lines never becomes a zone.
    invariant draft.line_count == 0 or footprint.zone_bytes(draft.so_far) <= room

    draft.add_line(lines.line_with_ending())
    if footprint.zone_bytes(draft.so_far) > room { fail Refusal.no_room }
    if not tasks.yield_now() { fail Refusal.stopping }
  }

  draft.finish()
}

// Why a reload gives up on a file that may have no fault.
table Refusal | message: Literal {
  no_room     | "the new zone doesn't fit in memory, with the old one and full tables"
  stopping    | "the server is stopping"
}

Refusal is Shown {
  fn text(self) -> LogLine { "{@message}" }
}
