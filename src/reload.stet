// Reads the zone file again at each SIGHUP, while the server goes on answering from the old zone.
import net { Reload }
import ./footprint
import ./limiter { Policy }
import ./served { Served }
import ./zone_file

fn reload(path: Path, memory: Int, policy: Policy) {
  // The zone is replaced once if the file was read to the end without fault, and otherwise never.
  claim Served.replace.calls.size == if zone_file.read_for_reload returned _ { 1 } else { 0 }
  claim before Served.replace(next) {
    last zone_file.read_for_reload returned records and identical(next.value, records)
  }

  // The new zone is no larger than there's room for, beside the one that it replaces.
  claim before Served.replace(next) {
    last Served.zone returned earlier
      and footprint.may_replace(memory, next.value, earlier.value, policy)
  }

  // There's one report, and it comes only once the zone has been replaced or refused.
  claim Log.line.calls.size == 1
  claim before Log.line {
    zone_file.read_for_reload failed _ or Served.replace returned _
  }

  room = footprint.room_for_reload(memory, Served.zone(), policy)
  records = zone_file.read_for_reload(path, memory, room) catch e {
    Log.line("resolver: the reload failed, so the old zone stays: {e}")
    return
  }

  Served.replace(Frozen.of(records))
  Log.line("resolver: reloaded the zone")
}

// Until this is called SIGHUP ends the process. After it, each is kept for `on_each_sighup`.
pub fn catch_sighup() {
  // The first `wait` is what catches it. That waits until more signals than its argument have
  // arrived, so with -1 it returns at once.
  _ = Reload.wait(-1)
}

// Returns when the task is canceled. A signal that comes during a reload gets another.
pub fn on_each_sighup(path: Path, memory: Int, policy: Policy) {
  // Only a signal starts a reload.
  claim before reload {
    last Reload.wait returned :again(_) and after reload returned _ { Reload.wait called }
  }

  // It waits only for signals later than those that it had counted before the last reload began.
  claim before Reload.wait(handled) {
    if Reload.wait never called {
      handled == 0
    } else {
      last Reload.wait returned :again(total)
        and handled == total
        and after Reload.wait returned _ { reload called }
    }
  }

  var seen = 0
  while Reload.wait(seen) is :again(total) {
    seen = total
    reload(path, memory, policy)
  }
}
