// Reads the zone file again at each SIGHUP, while the server goes on answering from the old zone.
import cores
import io
import net { Reload }
import streams { LineReader }
import tasks
import xxh { Xxh64 }
import ./footprint
import ./limiter { Policy }
import ./one_version
import ./served { Served }
import ./zone { Draft, Zone }

table Refusal | message: Literal {
  no_room     | "the new zone doesn't fit in memory, with the old one and full tables"
  stopping    | "the server is stopping"
}

Refusal is Shown {
  fn text(self) -> LogLine { "{@message}" }
}

// It stops as soon as the zone is over `room`, so no file can use up the memory.
fn read_lines(file: io.File, edit hash: Xxh64, memory: Int, room: Int) -> Zone {
  claim if succeeds and room >= 0 { footprint.zone_bytes(result) <= room }

  size = file.size()
  var draft = Draft(), lines = LineReader.new_fail_fast(footprint.max_line_bytes(memory))
  while file.next_line(edit lines) {
    invariant room < 0 or footprint.zone_bytes(draft.so_far) <= room

    if lines.at > size { fail file.error(:changed) }  // Or a writer could keep this going.
    hash.add(lines.line_with_ending())
    draft.add_line(lines.line_with_ending())
    if footprint.zone_bytes(draft.so_far) > room { fail Refusal.no_room }
    if not tasks.yield_now() { fail Refusal.stopping }
  }

  draft.finish()
}

// A file that's written meanwhile is refused, since what was read may be parts of two zones.
pub fn read_zone(path: Path, memory: Int, room: Int) -> Zone {
  claim if succeeds and room >= 0 { footprint.zone_bytes(result) <= room }

  cores.without_blocking(() => {
    file = io.open(path)
    one_version.read(file, (edit hash) => read_lines(file, edit hash, memory, room))
  })
}

fn reload(path: Path, memory: Int, policy: Policy) {
  // The zone is replaced once if the file was read to the end without fault, and otherwise never.
  claim Served.replace.calls.size == if read_zone returned _ { 1 } else { 0 }
  claim before Served.replace(next) {
    last read_zone returned records and identical(next.value, records)
  }

  // The new zone is no larger than there's room for, beside the one that it replaces.
  claim before Served.replace(next) {
    last Served.zone returned earlier
      and (not footprint.fits(memory, earlier.value, policy)
        or footprint.may_replace(memory, next.value, earlier.value, policy))
  }

  // There's one report, and it comes only once the zone has been replaced or refused.
  claim Log.line.calls.size == 1
  claim before Log.line { read_zone failed _ or Served.replace returned _ }

  room = footprint.room_for_reload(memory, Served.zone(), policy)
  records = read_zone(path, memory, room) catch e {
    Log.line("resolver: the reload failed, so the old zone stays: {e}")
    return
  }

  Served.replace(Frozen.of(records))
  Log.line("resolver: reloaded the zone")
}

// Until this is called SIGHUP ends the process. After it, each is kept for `on_each_sighup`.
pub fn catch_sighup() { _ = Reload.wait(-1) }

// Returns when the task is canceled. A signal that comes during a reload gets another.
pub fn on_each_sighup(path: Path, memory: Int, policy: Policy) {
  // Only a signal starts a reload.
  claim before reload {
    last Reload.wait returned :again(_) and after reload returned _ { Reload.wait called }
  }

  // It waits only for signals later than those that it had counted before the last reload began.
  claim before Reload.wait(handled) {
    if Reload.wait never called {
      handled == 0
    } else {
      last Reload.wait returned :again(total)
        and handled == total
        and after Reload.wait returned _ { reload called }
    }
  }

  var seen = 0
  while Reload.wait(seen) is :again(total) {
    seen = total
    reload(path, memory, policy)
  }
}
