// Gives the built server little memory, and floods the largest table that it accepts until that's
// full. Then every client that it lets in uses all that it can. None of them may be cut off for
// what the zone, the table, the ledger, a reload or the others use.
import net
import tasks
import ./harness { Server, Setup, check, connect_from, framed, query, text_reply }

// The last is the largest. Answers of the other sizes make a connection's buffer grow the furthest.
const text_sizes = [900, 1825, 3650, 4088]

// Each client asks for this many bytes, which is more than the system will buffer.
const bytes_per_client = 12_000_000

// As many clients as this would need more than all of the server's memory.
const too_many_clients = 300

fn text_of(size: Int) -> Text { "t".repeat(size) }

// Waits before it reads, so that the server has to hold answers back for every client at once.
fn check_late_reader(client: net.Conn, size: Int) {
  query_count = bytes_per_client / size
  client.add(framed(query("n{size}")).repeat(query_count))
  _ = tasks.sleep(1s)
  harness.read_replies(client, text_of(size), query_count)
}

fn check_streams() {
  clients = harness.take_every_slot("n900", text_reply(text_of(900)), too_many_clients)
  check(clients.size >= 10, "the first clients are let in")
  tasks.each_index(clients.size, index => {
    check_late_reader(clients[index], text_sizes[index % text_sizes.size])
  })
}

fn large_texts() -> Text {
  text_sizes.map(size => "n{size} text {text_of(size)}\n").join("")
}

fn lines(count: Int, line: fn(Int) -> Text) -> Text {
  List.filled_by(count, line).join("\n") + "\n"
}

// Returns a server that has 16 MB and the largest table that it accepts, and that table's size.
fn start_with_largest_table(setup: Setup) -> (Server, Int) {
  small = Setup { ..setup, memory: "16M" }
  table_size = harness.offered_size(small)
  (Server(small.with_option("--table-size={table_size}")), table_size)
}

// `padding` is more of the zone, which nobody asks for. No client is in any of the ranges.
fn check_full_server(limit: Int, padding: Str, range_count: Int = 0) {
  Log.line("trying a limit of {limit}, {padding.size} more bytes of zone and {range_count} ranges")
  zone = large_texts() + harness.flood_zone() + padding
  var options: List<Text> = ["--limit={limit}", "--window=1h"]
  for n in 0..range_count {
    options.push("--budget-for=10.{n / 256}.{n % 256}.0/24=none")
  }

  (server, table_size) = start_with_largest_table(Setup { zone, options })
  harness.flood(pair_count: table_size + 1, times: limit)
  check_streams()
  server.stop()
}

// The ledger has nearly all of the room. Each network spends in every tenth of a window, so that it
// has all the groups that it can, and then others take its place.
fn check_full_ledger() {
  Log.line("trying a full ledger")
  network_count = 4097
  zone = large_texts() + harness.flood_zone()
  options: List<Text> = ["--window=3s", "--budget=2147483647", "--budget-networks={network_count}"]
  (server, _) = start_with_largest_table(Setup { zone, options })
  for first in [0, network_count] {
    for round in 0..12 {
      next_round = Clock.monotonic() + 310ms
      for network in first..first + network_count {
        reply = harness.client_in_network(network).ask("n{round}")
        check(reply == text_reply("{round}"), "the flood is answered")
      }

      _ = tasks.sleep(next_round - Clock.monotonic())
    }
  }

  check_streams()
  server.stop()
}

// A second record doubles the room for an answer, so each name takes the most that it can.
fn zone_to_reload(name_count: Int) -> Text {
  padding = lines(name_count, n => "large{n} text {text_of(2040)}\nlarge{n} text {text_of(5)}")
  large_texts() + harness.flood_zone() + padding
}

fn server_to_reload(zone: Str) -> (Server, Int) {
  start_with_largest_table(Setup { zone, options: ["--window=1h"], keeps_reports: true })
}

// This zone is just under a quarter of the memory, which is the most that can replace itself here.
fn check_reloads() {
  Log.line("trying reloads")
  zone = zone_to_reload(600)
  var (server, table_size) = server_to_reload(zone)
  harness.flood(pair_count: table_size + 1, times: 5)

  // Each of these is sent an answer from a different copy of the zone, and is then stuck in a send.
  var stuck = List<net.Conn>()
  for n in 0..12 {
    client = connect_from("127.8.{n}.1")
    client.add(framed(query("n4088")).repeat(3000))
    server.reload(zone)
    stuck.push(client)
  }

  for client in stuck { harness.read_replies(client, text_of(4088), 3000) }
  stuck.clear()
  _ = tasks.sleep(100ms)

  _ = tasks.all(
    () => for _ in 0..100 {
      server.reload(zone)
      _ = tasks.sleep(10ms)
    },
    () => check_streams(),
  )
  server.stop()
}

// Any of these files would take more than all of the memory, or than the old zone leaves.
fn check_refused_reloads() {
  Log.line("trying reloads that don't fit")
  zone = zone_to_reload(1000)
  var (server, _) = server_to_reload(zone)
  for (text, reason) in [
    (zone, "doesn't fit"),
    (lines(2_000_000, n => "short{n} ipv4 192.0.2.1"), "doesn't fit"),
    (lines(10_000, _ => "one text {text_of(4000)}"), "line 1:"),
    ("#".repeat(40_000_000) + "\n", "line 1"),
  ] {
    report = server.report_for(text)
    check(report.contains(reason), "a reload is refused, and not: {report}")
    harness.ask_over_tcp("n7", text_reply("7"))
  }

  server.reload(lines(2_000_000, _ => "# a comment") + "n7 text new\n")
  harness.ask_over_tcp("n7", text_reply("new"))
  server.stop()
}

// A limit that's just over a power of two leaves a count with the most room to spare.
fn main() {
  for limit in [1, 5, 33, 4096] { check_full_server(limit, "") }
  check_full_server(3, lines(8193, n => "short{n} ipv4 192.0.2.1"))
  check_full_server(9, lines(4097, n => "{"n".repeat(250)}{n} ipv4 192.0.2.1"))
  check_full_server(257, lines(900, n => "large{n} text {text_of(2050)}"))
  check_full_server(1025, lines(2_000_000, _ => "# a comment"))
  check_full_server(5, "", range_count: 4097)
  check_full_ledger()
  check_reloads()
  check_refused_reloads()
}
