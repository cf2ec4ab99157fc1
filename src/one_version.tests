// Changes a zone file at every moment of a read, at the start and in a reload.
import cores
import system { FakeDisk }
import tasks
import ./wire { Query }
import ./zone { Zone }
import ./zone_file

with Fs, Disk, FileInfo, FileControl = FakeDisk.new()

// It takes several reads, and any mix of two of these would pass for a zone.
fn version(letter: Str) -> Text {
  "first text {letter}\n" + "#{"-".repeat(1000)}\n".repeat(300) + "last text {letter}\n"
}

fn letter_of(zone: Zone, name: Str) -> Text {
  zone.answer(Query { id: 0, record_type: :text, name }).bytes[3..].utf8_lossy()
}

// What's done to a file that has version a. The first four leave it with version b.
type Change =
  | write
  | write_keeping_time
  | slow_write_keeping_time
  | write_through_mapping
  | write_and_undo
  | rename_over
  | link_and_rename_over
  | chmod

fn write_keeping_time(at: Int, bytes: [u8]) {
  file = io.open_to_write("zone", durable: false)
  modified = file.stat().modified
  file.write_at(at, bytes)
  file_details.set_metadata(file, modified: modified)
}

fn Change.make(self) {
  next = version("b")
  match self {
    :write => io.open_to_write("zone", durable: false).write_at(0, next)
    :write_keeping_time => write_keeping_time(0, next)
    :slow_write_keeping_time => for at in 0..next.size by 5000 {
      write_keeping_time(at, next.bytes[at..].first_items(5000))
      _ = tasks.sleep(2ms)
    }
    :write_through_mapping => Fs.files["zone"] = copy next.bytes  // It moves none of the times.
    :write_and_undo => {
      write_keeping_time(0, next)
      _ = tasks.sleep(5ms)
      write_keeping_time(0, version("a"))
    }
    :rename_over => io.save("zone", next, durable: false)
    :link_and_rename_over => {
      file_details.make_hard_link("zone", "backup")
      _ = tasks.sleep(5ms)
      io.save("zone", next, durable: false)
      io.remove("backup")
    }
    :chmod => file_details.chmod("zone", 0o644)
  }
}

type Occasion = start | reload

// The start has the core to itself, so it's made to let the change take its turns.
fn Occasion.read(self) -> Zone {
  match self {
    :start => cores.without_blocking(() => zone_file.read_at_start("zone"))
    :reload => zone_file.read_for_reload("zone", memory: 1 << 30, room: 1 << 20)
  }
}

// Returns the two letters that are read from 150 ms on, if the change begins after `delay`.
fn read_during(occasion: Occasion, change: Change, delay: Duration) -> Text {
  io.save("zone", version("a"))
  (read, _) = tasks.all(
    () => {
      _ = tasks.sleep(150ms)
      records = occasion.read() catch _ { return "refused" }
      letter_of(records, "first") + letter_of(records, "last")
    },
    () => {
      _ = tasks.sleep(delay)
      change.make()
    },
  )
  read
}

test "whenever a file is changed, one version is read whole, or else a write is refused" {
  occasion = each(Occasion.all)
  change = each(Change.all)
  expected: List<Text> = match change {
    :write | :write_keeping_time | :slow_write_keeping_time | :write_through_mapping => {
      ["aa", "bb", "refused"]
    }
    :write_and_undo => ["aa", "refused"]
    :rename_over | :link_and_rename_over => ["aa", "bb"]
    :chmod => ["aa"]
  }

  expect Set.of(List.filled_by(250, n => read_during(occasion, change, 1ms * n)))
    == Set.of(expected)
}
