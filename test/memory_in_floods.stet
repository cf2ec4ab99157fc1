// Gives the built server little memory, and floods the largest table that it accepts until that's
// full. No stream may be cut off for what the zone, the table, the ledger or the other streams use.
import tasks
import ./harness {
  Setup, ask_over_tcp, check, check_streams, flood_zone, large_texts, lines,
  start_with_largest_table, text_of, text_reply,
}

const no_records_reply: List<u8> = ['R', 0, 0, 0, 7, 2]

// `padding` is more of the zone, which nobody asks for. No client is in any of the ranges.
fn check_largest_counts(limit: Int, padding: Str, range_count: Int = 0) {
  Log.line("trying a limit of {limit}, {padding.size} more bytes of zone and {range_count} ranges")
  zone = large_texts() + flood_zone() + padding
  var options: List<Text> = ["--limit={limit}", "--window=1h"]
  for n in 0..range_count {
    options.push("--budget-for=10.{n / 256}.{n % 256}.0/24=none")
  }

  (server, table_size) = start_with_largest_table(Setup { zone, options })
  harness.flood(pair_count: table_size + 1, times: limit)
  check_streams()
  server.stop()
}

// The ledger has nearly all of the room. Each network spends in every tenth of a window, so that it
// has all the groups that it can, and then others take its place.
fn check_largest_spending() {
  Log.line("trying a full ledger")
  network_count = 4097
  zone = large_texts() + flood_zone()
  options: List<Text> = ["--window=3s", "--budget=2147483647", "--budget-networks={network_count}"]
  (server, _) = start_with_largest_table(Setup { zone, options })
  for first in [0, network_count] {
    for round in 0..12 {
      next_round = Clock.monotonic() + 310ms
      for network in first..first + network_count {
        reply = harness.client_in_network(network).ask("n{round}")
        check(reply == text_reply("{round}"), "the flood is answered")
      }

      _ = tasks.sleep(next_round - Clock.monotonic())
    }
  }

  check_streams()
  server.stop()
}

// There are far more pairs of network and answer than the table has counts for.
fn check_overflowing_table() {
  Log.line("trying a table that overflows")
  (server, _) = start_with_largest_table(Setup { zone: flood_zone() }, memory: "32M")
  harness.flood(pair_count: 500 * 200, times: 5)
  ask_over_tcp("n7", text_reply("7"))
  server.stop()
}

// Twice as many networks as the ledger remembers each use up their budget.
fn check_overflowing_ledger() {
  Log.line("trying a ledger that overflows")
  texts = harness.budget_texts()
  options: List<Text> = ["--window=1m", "--slip=1", "--budget=1000", "--budget-networks=1000"]
  setup = Setup { zone: harness.budget_zone(), options }
  (server, _) = start_with_largest_table(setup, memory: "32M")
  for network in 0..2000 {
    client = harness.client_in_network(network)
    check(client.count_full_answers(texts) == 10, "each network gets its budget's worth")
    check(client.ask("www.example") == no_records_reply, "it gets an answer with no excess")
  }

  ask_over_tcp("big", text_reply("b".repeat(1001)))
  server.stop()
}

// A limit that's just over a power of two leaves a count with the most room to spare.
fn main() {
  for limit in [1, 5, 33, 4096] { check_largest_counts(limit, "") }
  check_largest_counts(3, lines(8193, n => "short{n} ipv4 192.0.2.1"))
  check_largest_counts(9, lines(4097, n => "{"n".repeat(250)}{n} ipv4 192.0.2.1"))
  check_largest_counts(257, lines(900, n => "large{n} text {text_of(2050)}"))
  check_largest_counts(1025, lines(2_000_000, _ => "# a comment"))
  check_largest_counts(5, "", range_count: 4097)
  check_largest_spending()
  check_overflowing_table()
  check_overflowing_ledger()
}
