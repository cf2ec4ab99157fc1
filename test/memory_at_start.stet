// Checks that the built server starts only with tables that fit in its memory, and what it says if
// they don't.
import ./harness { Server, Setup, ask_over_tcp, check, flood_zone, offered_size, text_reply }

const example_zone: [u8] = embed "../example.zone"

fn check_default_table() {
  setup = Setup { zone: flood_zone(), memory: "32M" }
  size = offered_size(setup)
  check(size < 100_000, "the default table doesn't fit in 32 MB")
  check(offered_size(setup.with_option("--table-size={size + 1}")) == size, "one more doesn't fit")
}

fn example(memory: Setting, options: List<Text> = []) -> Setup {
  Setup { zone: example_zone.utf8_lossy(), options, memory }
}

fn check_example_starts(memory: Setting, options: List<Text> = []) {
  server = Server(example(memory, options))
  ask_over_tcp("www.example", text_reply("Hello from the zone file"))
  server.stop()
}

fn check_example_zone() {
  _ = offered_size(example("1G", ["--limit=4096"]))
  check_example_starts("1G", ["--limit=4096", "--table-size=1000"])
  check_example_starts("128M")
}

// The zone's 9 MB of answers are more than half of the memory by themselves.
fn check_large_zone() {
  zone = List.filled_by(2300, n => "n{n} text {"t".repeat(4000)}\n").join("")
  said = harness.refusal(Setup { zone, options: ["--table-size=1"], memory: "16M" })
  check(said.contains("no --table-size would fit"), "no size will do")
}

// With no limit on its memory, the process still has no more than the machine's.
fn check_no_limit() {
  _ = offered_size(Setup { zone: "\n", options: ["--table-size={Int.max_value()}"], memory: "0" })
  check_example_starts("0")
}

fn check_example_with_budget() {
  check_example_starts("256M", ["--budget=2147483647"])
  said = harness.refusal(example("256M", ["--budget=1000", "--budget-networks=100000000"]))
  check(said.contains("--budget-networks"), "the networks are blamed")
}

fn check_room_for_networks() {
  plain = Setup { zone: harness.budget_zone(), memory: "32M" }
  with_budget = Setup { ..plain, options: ["--budget=1000", "--budget-networks=1000"] }
  check(offered_size(with_budget) < offered_size(plain), "networks leave less room for the table")
}

fn main() {
  check_default_table()
  check_example_zone()
  check_large_zone()
  check_no_limit()
  check_example_with_budget()
  check_room_for_networks()
}
