// Takes every stream slot of the built server, and checks that a newcomer still gets its answer.
import net
import tasks
import ./harness { Client, Server, check, framed, query, text_reply }

// A server with this few files has fewer slots still, so as many clients take them all.
const file_count = 64
const largest_text = "t".repeat(4088)

type Habit = idle | never_reading

fn is_answered(connection: net.Conn) -> Bool {
  harness.is_answered(connection, "big", text_reply(largest_text)) catch _ { false }
}

// Opens connections from many networks, and has each one answered, until the server turns one away.
fn take_every_slot(port: net.Port) -> List<net.Conn> {
  var holders = List<net.Conn>()
  loop {
    connection = harness.connect_from("127.1.{holders.size}.1", port)
    if not is_answered(connection) { return holders }
    holders.push(connection)
    check(holders.size < file_count, "the slots fill up")
  }
}

fn check_newcomer(port: net.Port, habit: Habit) {
  holders = take_every_slot(port)
  check(not holders.is_empty(), "the first clients are answered")
  check(not is_answered(net.connect("127.0.0.1", port)), "no slot is left for a third network")
  if habit is :never_reading {
    // Each one's answers come to 12 MB, which is more than the system will buffer.
    for holder in holders { holder.add(framed(query("big")).repeat(3000)) }
  }

  check(Client("127.0.0.1", port).ask("big") == text_reply(largest_text), "UDP is still answered")

  // It should take 5 s or 10 s. Sooner than 30 s, it's not just the timeout for silence.
  deadline = Clock.monotonic() + 25s
  while not is_answered(net.connect("127.0.0.1", port)) {
    check(Clock.monotonic() < deadline, "{habit} clients give up their slots")
    _ = tasks.sleep(500ms)
  }

  for holder in holders { Net.close(holder) }
}

fn check_reload_with_every_slot_taken(port: net.Port) {
  options: List<Text> = ["--listen=127.0.0.1:{port}"]
  var server = Server("big text {largest_text}\n", options, harness.file_limit(file_count))
  holders = take_every_slot(port)
  server.reload("big text new\n")
  for holder in holders {
    check(harness.is_answered(holder, "big", text_reply("new")), "a holder gets the new zone")
  }

  server.stop()
}

fn main() {
  port = harness.free_port()
  for habit in Habit.all {
    harness.with_server(
      "big text {largest_text}\n",
      ["--listen=127.0.0.1:{port}"],
      harness.file_limit(file_count),
      () => { check_newcomer(port, habit) },
    )
  }

  check_reload_with_every_slot_taken(port)
}
