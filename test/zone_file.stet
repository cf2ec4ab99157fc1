// Signals the built server and changes its zone file while it's reading a million names.
import io
import net
import ./harness { Server, check, framed }

const small_zone = "www.example ipv4 192.0.2.123\nmail.example ipv4 192.0.2.25\n"
const small_reply: List<u8> = ['R', 0, 0, 0, 7, 0, 0, 4, 192, 0, 2, 123]

// The two differ only in their first and last lines, and are of one size.
fn large_zone(number: u8) -> Text {
  others = List.filled_by(1_000_000, n => "n{n} ipv4 192.0.2.9\n").join("")
  "www.example ipv4 192.0.2.{number}\n{others}www.example ipv4 198.51.100.{number}\n"
}

fn options(port: net.Port) -> List<Text> { ["--listen=127.0.0.1:{port}"] }

// Returns the reply for www.example.
fn ask(port: net.Port) -> List<u8> {
  connection = net.connect("127.0.0.1", port)
  connection.add(framed(concat([['Q', 0, 0, 0, 7, 1], "www.example"])))
  var received = List<u8>()
  while not (received.be16(0) is some(size) and received.size >= 2 + Int(size)) {
    received.extend(connection.next() else panic("a stream is closed"))
  }

  copy received[2..]
}

fn check_sighup_during_start(port: net.Port) {
  var server = Server.launch(large_zone(1), options(port))
  server.wait_until_reading()
  io.save("zone", small_zone, durable: false)
  server.send_sighup()
  server.wait_until_listening()
  check(server.next_report() == harness.reloaded, "a signal during the start gets its reload")
  check(ask(port) == small_reply, "the new zone is served")
  server.stop()
}

fn main() {
  port = harness.free_port()
  check_sighup_during_start(port)
}
