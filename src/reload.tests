import system { FakeDisk }
import ./wire { Query }

with Fs, Disk, FileInfo, FileControl = FakeDisk.new()

// It takes several reads, and any mix of two of these would pass for a zone.
fn version(letter: Str) -> Text {
  "first text {letter}\n" + "#{"-".repeat(1000)}\n".repeat(300) + "last text {letter}\n"
}

fn letter_of(zone: Zone, name: Str) -> Text {
  zone.answer(Query { id: 0, record_type: :text, name }).bytes[3..].utf8_lossy()
}

// Returns the two letters that are read, if the file is rewritten in place after `delay`.
fn read_during_write(delay: Duration) -> Text {
  io.save("zone", version("a"))
  (read, _) = tasks.all(
    () => {
      zone = read_zone("zone", memory: 1 << 30, room: 1 << 20) catch _ { return "refused" }
      letter_of(zone, "first") + letter_of(zone, "last")
    },
    () => {
      _ = tasks.sleep(delay)
      io.open_to_write("zone", durable: false).write_at(0, version("b"))
    },
  )
  read
}

test "a file that's written during a reload is never taken as a mix of two zones" {
  expect Set.of(List.filled_by(60, n => read_during_write(1ms * n)))
    == Set.of<Text>(["bb", "refused", "aa"])
}
