// Reloads the zone of a built server that has little memory, and the largest table that it accepts.
// No stream may be cut off for what a reload uses, however large the file is.
import net
import tasks
import ./harness {
  Server, Setup, ask_over_tcp, check, check_streams, connect, connect_from, flood_zone, framed,
  large_texts, lines, query, small_reply, small_zone, start_with_largest_table, text_of, text_reply,
  www_over_tcp,
}

// A second record doubles the room for an answer, so each name takes the most that it can.
fn zone_to_reload(name_count: Int) -> Text {
  padding = lines(name_count, n => "large{n} text {text_of(2040)}\nlarge{n} text {text_of(5)}")
  large_texts() + flood_zone() + padding
}

fn server_to_reload(zone: Str) -> (Server, Int) {
  start_with_largest_table(Setup { zone, options: ["--window=1h"], keeps_reports: true })
}

// This zone is just under a quarter of the memory, which is the most that can replace itself here.
fn check_reloads() {
  Log.line("trying reloads")
  zone = zone_to_reload(600)
  var (server, table_size) = server_to_reload(zone)
  harness.flood(pair_count: table_size + 1, times: 5)

  // Each of these is sent an answer from a different copy of the zone, and is then stuck in a send.
  var stuck = List<net.Conn>()
  for n in 0..12 {
    client = connect_from("127.8.{n}.1")
    client.add(framed(query("n4088")).repeat(3000))
    server.reload(zone)
    stuck.push(client)
  }

  for client in stuck { harness.read_replies(client, text_of(4088), 3000) }
  stuck.clear()
  _ = tasks.sleep(100ms)

  _ = tasks.all(
    () => for _ in 0..100 {
      server.reload(zone)
      _ = tasks.sleep(10ms)
    },
    () => check_streams(),
  )
  server.stop()
}

// Any of these files would take more than all of the memory, or than the old zone leaves.
fn check_refused_reloads() {
  Log.line("trying reloads that don't fit")
  zone = zone_to_reload(1000)
  var (server, _) = server_to_reload(zone)
  for (text, reason) in [
    (zone, "doesn't fit"),
    (lines(2_000_000, n => "short{n} ipv4 192.0.2.1"), "doesn't fit"),
    (lines(10_000, _ => "one text {text_of(4000)}"), "line 1:"),
    ("#".repeat(40_000_000) + "\n", "line 1"),
  ] {
    report = server.report_for(text)
    check(report.contains(reason), "a reload is refused, and not: {report}")
    ask_over_tcp("n7", text_reply("7"))
  }

  server.reload(lines(2_000_000, _ => "# a comment") + "n7 text new\n")
  ask_over_tcp("n7", text_reply("new"))
  server.stop()
}

fn check_line_that_only_the_start_takes() {
  zone = "{small_zone(1)}{"#".repeat(200_000)}\n"
  var server =
    Server(Setup { zone, options: ["--table-size=100"], memory: "32M", keeps_reports: true })
  check(www_over_tcp(connect()) == small_reply(1), "the start takes a line of any length")
  server.send_sighup()
  report = server.next_report()
  check(report.contains("the reload failed"), "the same file is refused, and not: {report}")
  check(report.contains("line 2 is too long"), "the line is named, and not: {report}")
  check(www_over_tcp(connect()) == small_reply(1), "the old zone stays")
  server.stop()
}

fn main() {
  check_reloads()
  check_refused_reloads()
  check_line_that_only_the_start_takes()
}
