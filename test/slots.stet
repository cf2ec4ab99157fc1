// Takes every stream slot of the built server, and checks that a newcomer still gets its answer.
import net
import tasks
import ./harness {
  Client, Server, Setup, check, framed, is_answered, query, take_every_slot, text_reply,
}

// A server with this few files has fewer slots still, so as many clients take them all.
const file_count = 64
const largest_text = "t".repeat(4088)
const big_reply = text_reply(largest_text)

fn setup() -> Setup {
  Setup { zone: "big text {largest_text}\n", max_files: file_count }
}

type Habit = idle | never_reading

fn check_newcomer(habit: Habit) {
  Log.line("trying {habit} clients")
  server = Server(setup())
  holders = take_every_slot("big", big_reply, too_many: file_count)
  check(not holders.is_empty(), "the first clients are answered")
  check(not is_answered(harness.connect(), "big", big_reply), "no slot is left for a third network")
  if habit is :never_reading {
    // Each one's answers come to 12 MB, which is more than the system will buffer.
    for holder in holders { holder.add(framed(query("big")).repeat(3000)) }
  }

  check(Client("127.0.0.1").ask("big") == big_reply, "UDP is still answered")

  // It should take 5 s or 10 s. Sooner than 30 s, it's not just the timeout for silence.
  harness.wait_for_slot("127.0.0.1", "big", big_reply, 25s)
  for holder in holders { Net.close(holder) }
  server.stop()
}

fn check_reload_with_every_slot_taken() {
  var server = Server(Setup { ..setup(), keeps_reports: true })
  holders = take_every_slot("big", big_reply, too_many: file_count)
  server.reload("big text new\n")
  for holder in holders {
    check(is_answered(holder, "big", text_reply("new")), "a holder gets the new zone")
  }

  server.stop()
}

fn main() {
  for habit in Habit.all { check_newcomer(habit) }
  check_reload_with_every_slot_taken()
}
