// Sends SIGHUP to the built server, for what the simulated one can't show: signals that race with
// queries and with writes, and zones that take time to read.
import io
import net
import tasks
import ./harness { Client, Server, Setup, check, text_reply }

const www_query = harness.query("www.example", harness.ipv4_code)
const large_name_count = 500_000

// In zone 1, www.example is 192.0.2.1, and in zone 2 it's 192.0.2.2.
fn zone(number: u8) -> Text {
  (other, letter) = if number == 1 {
    ("old.example ipv4 192.0.2.9", "x")
  } else {
    ("new.example ipv4 192.0.2.7", "y")
  }

  "www.example ipv4 192.0.2.{number}\nsame.example ipv4 192.0.2.5\n{other}\n"
    + "long.example text {letter.repeat(100)}\n"
}

fn large_zone(number: u8) -> Text {
  zone(number) + List.filled_by(large_name_count, n => "n{n} text {n}\n").join("")
}

fn setup() -> Setup {
  options: List<Text> = ["--window=1m", "--limit=2000000000", "--table-size=10"]
  Setup { zone: zone(1), options, keeps_reports: true }
}

fn zone_number_in(reply: [u8]) -> u8 {
  ['R', 0, 0, 0, 7, 0, 0, 4, 192, 0, 2, number] = reply else panic("a query isn't answered")
  check(number is 1 | 2, "an answer is from one of the zones")
  number
}

// These two ask for www.example, and return which zone the answer is from.
fn ask_over_udp(client: Client) -> u8 {
  client.send(www_query)
  zone_number_in(client.receive() else panic("a datagram isn't answered"))
}

fn ask_over_tcp(connection: net.Conn) -> u8 {
  zone_number_in(harness.exchange(connection, www_query) else panic("a stream is closed"))
}

// Set once the last signal has been sent.
type LastSignal { time: MonotonicTime? = none }

fn LastSignal.note(edit self) { @time = Clock.monotonic() }

fn LastSignal.age(self) -> Duration {
  if @time is some(time) { Clock.monotonic() - time } else { 0s }
}

shared port Storm = LastSignal { note, age }

fn ask_through_storm<E>(ask: fn() -> u8 fails E) {
  while Storm.age() < 2.5s {
    is_settled = Storm.age() >= 2s
    check(ask() == 2 or not is_settled, "the file is read after the last signal")
  }
}

fn send_storm(server: Server) {
  for turn in 0..51 {
    _ = tasks.sleep(10ms)
    io.save("zone", zone(if turn % 2 == 0 { 2 } else { 1 }), durable: false)
    server.send_sighup()
  }

  Storm.note()
}

fn check_storm() {
  server = Server(setup())
  client = Client("127.1.0.1")
  connection = harness.connect()
  with Storm = LastSignal {} {
    _ = tasks.all(
      () => send_storm(server),
      () => ask_through_storm(() => ask_over_udp(client)),
      () => ask_through_storm(() => ask_over_tcp(connection)),
    )
  }

  server.stop()
}

fn check_first_moment() {
  for _ in 0..20 {
    var server = Server(setup())
    server.send_sighup()
    check(server.next_report() == harness.reloaded, "a signal is caught from `listening on`")
    server.stop()
  }
}

// A server that stopped to read the file would answer none of these from the old zone.
fn check_answers_meanwhile() {
  var server = Server(setup())
  client = Client("127.1.0.1")
  connection = harness.connect()
  io.save("zone", large_zone(2), durable: false)
  server.begin_reload()
  for _ in 0..3 {
    check(ask_over_udp(client) == 1 and ask_over_tcp(connection) == 1, "the old zone answers")
  }

  check(server.next_report() == harness.reloaded, "a large zone is taken")
  check(ask_over_udp(client) == 2 and ask_over_tcp(connection) == 2, "the new zone answers")
  last = large_name_count - 1
  check(client.ask("n{last}") == text_reply("{last}"), "all of the file was read")

  server.begin_reload()
  server.stop()
}

// The file is cut short, or added to. Either way, what was read of it would pass for a zone.
fn check_write_meanwhile() {
  var server = Server(setup())
  client = Client("127.1.0.1")
  text = large_zone(2)
  for size in [zone(2).size, text.size] {
    io.save("zone", text, durable: false)
    file = io.open_to_write("zone", durable: false)
    server.begin_reload()
    file.resize(size)
    file.add("late.example text hi\n")
    report = server.next_report()
    check(report.contains("the reload failed"), "a file that's being written is refused: {report}")
    check(ask_over_udp(client) == 1, "the old zone stays")
  }

  server.stop()
}

fn main() {
  check_storm()
  check_first_moment()
  check_answers_meanwhile()
  check_write_meanwhile()
}
