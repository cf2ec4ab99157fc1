// Takes every stream slot of the built server, and checks that a newcomer still gets its answer.
import net
import tasks
import ./harness { Client, Server, Setup, check, connect_from, framed, query, text_reply }

// A server with this few files has fewer slots still, so as many clients take them all.
const file_count = 64
const largest_text = "t".repeat(4088)

fn setup() -> Setup {
  Setup { zone: "big text {largest_text}\n", max_files: file_count }
}

type Habit = idle | never_reading

fn is_answered(connection: net.Conn) -> Bool {
  harness.is_answered(connection, "big", text_reply(largest_text)) catch _ { false }
}

// Opens connections from many networks, and has each one answered, until the server turns one away.
fn take_every_slot() -> List<net.Conn> {
  var holders = List<net.Conn>()
  loop {
    connection = connect_from("127.1.{holders.size}.1")
    if not is_answered(connection) { return holders }
    holders.push(connection)
    check(holders.size < file_count, "the slots fill up")
  }
}

fn check_newcomer(habit: Habit) {
  server = Server(setup())
  holders = take_every_slot()
  check(not holders.is_empty(), "the first clients are answered")
  check(not is_answered(harness.connect()), "no slot is left for a third network")
  if habit is :never_reading {
    // Each one's answers come to 12 MB, which is more than the system will buffer.
    for holder in holders { holder.add(framed(query("big")).repeat(3000)) }
  }

  check(Client("127.0.0.1").ask("big") == text_reply(largest_text), "UDP is still answered")

  // It should take 5 s or 10 s. Sooner than 30 s, it's not just the timeout for silence.
  deadline = Clock.monotonic() + 25s
  while not is_answered(harness.connect()) {
    check(Clock.monotonic() < deadline, "{habit} clients give up their slots")
    _ = tasks.sleep(500ms)
  }

  for holder in holders { Net.close(holder) }
  server.stop()
}

fn check_reload_with_every_slot_taken() {
  var server = Server(Setup { ..setup(), keeps_reports: true })
  holders = take_every_slot()
  server.reload("big text new\n")
  for holder in holders {
    check(harness.is_answered(holder, "big", text_reply("new")), "a holder gets the new zone")
  }

  server.stop()
}

fn main() {
  for habit in Habit.all { check_newcomer(habit) }
  check_reload_with_every_slot_taken()
}
