// Signals the built server and changes its zone file while it's reading a million names, and
// gives it a zone through a pipe.
import file_details
import io
import ./harness { Server, Setup, check }

const small_zone = "www.example ipv4 192.0.2.123\nmail.example ipv4 192.0.2.25\n"
const small_reply: List<u8> = ['R', 0, 0, 0, 7, 0, 0, 4, 192, 0, 2, 123]

// The two differ only in their first and last lines, and are of one size.
fn large_zone(number: u8) -> Text {
  others = List.filled_by(1_000_000, n => "n{n} ipv4 192.0.2.9\n").join("")
  "www.example ipv4 192.0.2.{number}\n{others}www.example ipv4 198.51.100.{number}\n"
}

fn large_reply(number: u8) -> List<u8> {
  ['R', 0, 0, 0, 7, 0, 0, 4, 192, 0, 2, number, 0, 4, 198, 51, 100, number]
}

fn setup(zone: Str) -> Setup { Setup { zone, keeps_reports: true } }

// Returns the reply for www.example.
fn ask() -> List<u8> {
  harness.exchange(harness.connect(), harness.query("www.example", harness.ipv4_code))
    else panic("a stream is closed")
}

fn check_sighup_during_start() {
  var server = Server.launch(setup(large_zone(1)))
  server.wait_until_reading()
  io.save("zone", small_zone, durable: false)
  server.send_sighup()
  server.wait_until_listening()
  check(server.next_report() == harness.reloaded, "a signal during the start gets its reload")
  check(ask() == small_reply, "the new zone is served")
  server.stop()
}

fn overwrite_keeping_time(zone: Str) {
  file = io.open_to_write("zone", durable: false)
  modified = file.stat().modified
  file.write_at(0, zone)
  file_details.set_metadata(file, modified: modified)
}

fn check_write_during_reload() {
  second = large_zone(2)
  var server = Server(setup(large_zone(1)))
  server.begin_reload()
  overwrite_keeping_time(second)
  _ = server.next_report()
  check([large_reply(1), large_reply(2)].has(ask()), "an answer is from one zone")
  server.send_sighup()
  check(server.next_report() == harness.reloaded, "the file is taken once it's left alone")
  check(ask() == large_reply(2), "the new zone is served")
  server.stop()
}

fn check_rename_during_reload() {
  var server = Server(setup(small_zone))
  io.save("zone", large_zone(1), durable: false)
  io.save("next", large_zone(2), durable: false)
  server.begin_reload()
  io.rename("next", "zone", durable: false)
  check(server.next_report() == harness.reloaded, "a rename isn't a failure")
  check(ask() == large_reply(1), "the file that was opened is served")
  server.stop()
}

fn check_pipe() {
  server = Server(Setup { zone: small_zone, is_piped: true })
  check(ask() == small_reply, "a zone from a pipe is served")
  server.stop()
}

fn main() {
  check_sighup_during_start()
  check_write_during_reload()
  check_rename_during_reload()
  check_pipe()
}
