// Sends SIGHUP to the built server at the moments that a scene can't show: in a storm among
// queries, while it's starting, as soon as it listens, and with a zone that takes time to read.
import io
import tasks
import ./harness {
  Client, Server, check, connect, large_reply, large_zone, reloading, small_reply, small_zone,
  text_reply, www_over_tcp, www_over_udp,
}

// Set once the last signal has been sent.
type LastSignal { time: MonotonicTime? = none }

fn LastSignal.note(edit self) { @time = Clock.monotonic() }

fn LastSignal.age(self) -> Duration {
  if @time is some(time) { Clock.monotonic() - time } else { 0s }
}

shared port Storm = LastSignal { note, age }

fn ask_through_storm<E>(ask: fn() -> List<u8> fails E) {
  while Storm.age() < 2.5s {
    is_settled = Storm.age() >= 2s
    reply = ask()
    check(reply == small_reply(1) or reply == small_reply(2), "an answer is from one of the zones")
    check(reply == small_reply(2) or not is_settled, "the file is read after the last signal")
  }
}

fn send_storm(server: Server) {
  for turn in 0..51 {
    _ = tasks.sleep(10ms)
    io.save("zone", small_zone(if turn % 2 == 0 { 2 } else { 1 }), durable: false)
    server.send_sighup()
  }

  Storm.note()
}

fn check_storm() {
  server = Server(reloading(small_zone(1)))
  client = Client("127.1.0.1")
  connection = connect()
  with Storm = LastSignal {} {
    _ = tasks.all(
      () => send_storm(server),
      () => ask_through_storm(() => www_over_udp(client)),
      () => ask_through_storm(() => www_over_tcp(connection)),
    )
  }

  server.stop()
}

fn check_signal_during_start() {
  var server = Server.launch(reloading(large_zone(1)))
  server.wait_until_reading()
  io.save("zone", small_zone(2), durable: false)
  server.send_sighup()
  server.wait_until_listening()
  check(server.next_report() == harness.reloaded, "a signal during the start gets its reload")
  check(www_over_tcp(connect()) == small_reply(2), "the new zone is served")
  server.stop()
}

fn check_first_moment() {
  for _ in 0..20 {
    var server = Server(reloading(small_zone(1)))
    server.send_sighup()
    check(server.next_report() == harness.reloaded, "a signal is caught from `listening on`")
    server.stop()
  }
}

// A server that stopped to read the file would answer none of these from the old zone.
fn check_answers_meanwhile() {
  var server = Server(reloading(small_zone(1)))
  client = Client("127.1.0.1")
  connection = connect()
  io.save("zone", large_zone(2), durable: false)
  server.begin_reload()
  for _ in 0..3 {
    check(www_over_udp(client) == small_reply(1), "the old zone answers over UDP")
    check(www_over_tcp(connection) == small_reply(1), "the old zone answers over TCP")
  }

  check(server.next_report() == harness.reloaded, "a large zone is taken")
  check(www_over_udp(client) == large_reply(2), "the new zone answers over UDP")
  check(www_over_tcp(connection) == large_reply(2), "the new zone answers over TCP")
  last = harness.large_name_count - 1
  check(client.ask("n{last}") == text_reply("{last}"), "all of the file was read")

  server.begin_reload()
  server.stop()
}

fn main() {
  check_storm()
  check_signal_during_start()
  check_first_moment()
  check_answers_meanwhile()
}
