// Checks that the built server starts only with a table that fits in its memory, and that a client
// still gets a stream once a flood has filled that table.
import net
import ./harness { ask_over_tcp, check, flood_zone, memory_limit, offered_size, text_reply }

const example_zone: [u8] = embed "../example.zone"
const no_records_reply: List<u8> = ['R', 0, 0, 0, 7, 2]

fn check_default_table(port: net.Port) {
  listen = "--listen=127.0.0.1:{port}"
  size = offered_size(flood_zone(), [listen], "32M")
  check(size < 100_000, "the default table doesn't fit in 32 MB")
  one_more = "--table-size={size + 1}"
  check(offered_size(flood_zone(), [listen, one_more], "32M") == size, "one more doesn't fit")

  options: List<Text> = [listen, "--table-size={size}"]
  harness.with_server(flood_zone(), options, variables: memory_limit("32M"), () => {
    harness.flood(port, pair_count: 500 * 200, times: 5)
    ask_over_tcp(port, "n7", text_reply("7"))
  })
}

fn check_example_starts(port: net.Port, options: [Text], memory: Setting) {
  harness.with_server(example_zone.utf8_lossy(), options, variables: memory_limit(memory), () => {
    ask_over_tcp(port, "www.example", text_reply("Hello from the zone file"))
  })
}

fn check_example_zone(port: net.Port) {
  listen = "--listen=127.0.0.1:{port}"
  _ = offered_size(example_zone.utf8_lossy(), [listen, "--limit=4096"], "1G")
  check_example_starts(port, [listen, "--limit=4096", "--table-size=1000"], "1G")
  check_example_starts(port, [listen], "128M")
}

// The zone's 9 MB of answers are more than half of the memory by themselves.
fn check_large_zone(port: net.Port) {
  zone = List.filled_by(2300, n => "n{n} text {"t".repeat(4000)}\n").join("")
  said = harness.refusal(zone, ["--listen=127.0.0.1:{port}", "--table-size=1"], memory_limit("16M"))
  check(said.contains("no --table-size would fit"), "no size will do")
}

// With no limit on its memory, the process still has no more than the machine's.
fn check_no_limit(port: net.Port) {
  options: List<Text> = ["--listen=127.0.0.1:{port}", "--table-size={Int.max_value()}"]
  _ = offered_size("\n", options, "0")
  check_example_starts(port, options[..1], "0")
}

fn check_example_with_budget(port: net.Port) {
  listen = "--listen=127.0.0.1:{port}"
  check_example_starts(port, [listen, "--budget=2147483647"], "256M")
  options: List<Text> = [listen, "--budget=1000", "--budget-networks=100000000"]
  said = harness.refusal(example_zone.utf8_lossy(), options, memory_limit("256M"))
  check(said.contains("--budget-networks"), "the networks are blamed")
}

fn check_full_ledger(port: net.Port) {
  zone = harness.budget_zone()
  texts = harness.budget_texts()
  var options: List<Text> = ["--listen=127.0.0.1:{port}", "--window=1m", "--slip=1"]
  size_with_no_budget = offered_size(zone, options, "32M")
  options.extend(["--budget=1000", "--budget-networks=1000"])
  size = offered_size(zone, options, "32M")
  check(size < size_with_no_budget, "the networks leave less room for the table")

  options.push("--table-size={size}")
  harness.with_server(zone, options, variables: memory_limit("32M"), () => {
    for network in 0..2000 {
      client = harness.client_in_network(network, port)
      check(client.count_full_answers(texts) == 10, "each network gets its budget's worth")
      check(client.ask("www.example") == no_records_reply, "it gets an answer with no excess")
    }

    ask_over_tcp(port, "big", text_reply("b".repeat(1001)))
  })
}

fn main() {
  port = harness.free_port()
  check_default_table(port)
  check_example_zone(port)
  check_large_zone(port)
  check_no_limit(port)
  check_example_with_budget(port)
  check_full_ledger(port)
}
