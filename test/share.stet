// Has one network take all the stream slots that it can from the built server, and checks who else
// is answered.
import net
import tasks
import ./harness { Client, check, connect_from, framed, query, text_reply }

// With this many files, the server has 160 slots.
const file_count = 256
const share = 80

fn with_server<E>(port: net.Port, options: [Text], checks: fn() fails E) {
  var all_options: List<Text> = ["--listen=127.0.0.1:{port}"]
  all_options.extend(options)
  zone = "www text hi\nbig text {"t".repeat(4088)}\n"
  harness.with_server(zone, all_options, harness.file_limit(file_count), checks: checks)
}

fn is_answered(connection: net.Conn) -> Bool {
  harness.is_answered(connection, "www", text_reply("hi")) catch _ { false }
}

// Opens a connection from each address, and returns those that are answered.
fn take_slots(port: net.Port, addresses: [Text]) -> List<net.Conn> {
  var holders = List<net.Conn>()
  for address in addresses {
    connection = connect_from(address, port)
    if is_answered(connection) { holders.push(connection) }
  }

  check(holders.size == share, "a network gets {share} slots, and not {holders.size}")
  holders
}

fn keep_asking(holders: [net.Conn]) {
  for holder in holders {
    check(is_answered(holder), "a holder goes on being answered")
  }
}

fn check_turned_away(address: Str, port: net.Port) {
  connection = connect_from(address, port)
  connection.add(framed(query("www")))
  check(
    tasks.limit_waits(10s, () => connection.next()) is none,
    "{address} is closed with no reply",
  )
}

fn check_busy_network(port: net.Port) {
  var holders = take_slots(port, List.filled_by(250, n => "127.66.0.{n + 1}"))
  for _ in 0..10 {
    _ = tasks.sleep(1s)
    keep_asking(holders)
    check(is_answered(connect_from("127.5.0.1", port)), "another network is answered")
    check_turned_away("127.66.0.251", port)
  }

  check(Client("127.66.0.251", port).ask("www") == text_reply("hi"), "UDP is still answered")
  Net.close(holders.remove(0))
  _ = tasks.sleep(100ms)
  check(is_answered(connect_from("127.66.0.251", port)), "a closed connection no longer counts")
  keep_asking(holders)
}

fn check_wider_prefix(port: net.Port) {
  holders = take_slots(port, List.filled(200, "127.66.0.1"))
  check_turned_away("127.66.9.1", port)
  check(is_answered(connect_from("127.67.0.1", port)), "the next /16 is answered")
  keep_asking(holders)
}

fn wait_for_slot(port: net.Port, timeout: Duration) {
  deadline = Clock.monotonic() + timeout
  while not is_answered(connect_from("127.66.0.2", port)) {
    check(Clock.monotonic() < deadline, "a connection makes way for its neighbor")
    _ = tasks.sleep(500ms)
  }
}

fn check_silent_network(port: net.Port) {
  holders = take_slots(port, List.filled(200, "127.66.0.1"))
  wait_for_slot(port, 11s)
  check(holders.count(holder => is_answered(holder)) == share - 1, "only one has made way")
}

// Each one's answers come to 12 MB, which is more than the system will buffer. The wait should take
// 10 s. Sooner than 30 s, it's not just the timeout for silence.
fn check_network_that_never_reads(port: net.Port) {
  holders = take_slots(port, List.filled(200, "127.66.0.1"))
  for holder in holders { holder.add(framed(query("big")).repeat(3000)) }
  wait_for_slot(port, 20s)
  for holder in holders { Net.close(holder) }
}

fn main() {
  port = harness.free_port()
  with_server(port, [], () => check_busy_network(port))
  with_server(port, ["--ipv4-prefix=16"], () => check_wider_prefix(port))
  with_server(port, [], () => check_silent_network(port))
  with_server(port, [], () => check_network_that_never_reads(port))
}
