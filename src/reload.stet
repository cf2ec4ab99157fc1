// Reads the zone file again at each SIGHUP, while the server goes on answering from the old zone.
import cores
import io
import net { Reload }
import tasks
import ./served { Served }
import ./zone { Draft, Zone }

table Refusal | message: Literal {
  empty       | "the file is 0 bytes long, so it may still be being written"
  stopping    | "the server is stopping"
}

Refusal is Shown {
  fn text(self) -> LogLine { "{@message}" }
}

fn read_lines(file: io.File) -> Zone {
  var draft = Draft()
  file.each_line(line => {
    draft.add_line(line.utf8() else fail file.error(:not_utf8))
    if not tasks.yield_now() { fail Refusal.stopping }
  })

  if file.size() == 0 { fail Refusal.empty }
  draft.finish()
}

// A file that's written meanwhile is refused, since what was read may be parts of two zones.
fn read_zone(path: Path) -> Zone {
  cores.without_blocking(() => {
    file = io.open(path)
    file.fail_if_changed(() => read_lines(file))
  })
}

fn reload(path: Path) {
  records = read_zone(path) catch e {
    Log.line("resolver: the reload failed, so the old zone stays: {e}")
    return
  }

  Served.replace(Frozen.of(records))
  Log.line("resolver: reloaded the zone")
}

// Returns when the task is canceled. A signal that comes during a reload gets another.
pub fn on_each_sighup(path: Path) {
  var seen = 0
  while Reload.wait(seen) is :again(total) {
    seen = total
    reload(path)
  }
}
