// Has one network take all the stream slots that it can from the built server, and checks who else
// is answered.
import net
import tasks
import ./harness { Client, Server, Setup, check, connect_from, framed, query, text_reply }

// With this many files, the server has 160 slots.
const file_count = 256
const share = 80

fn start_server(options: List<Text> = []) -> Server {
  zone = "www text hi\nbig text {"t".repeat(4088)}\n"
  Server(Setup { zone, options, max_files: file_count })
}

fn is_answered(connection: net.Conn) -> Bool {
  harness.is_answered(connection, "www", text_reply("hi"))
}

// Opens a connection from each address, and returns those that are answered.
fn take_slots(addresses: [Text]) -> List<net.Conn> {
  var holders = List<net.Conn>()
  for address in addresses {
    connection = connect_from(address)
    if is_answered(connection) { holders.push(connection) }
  }

  check(holders.size == share, "a network gets {share} slots, and not {holders.size}")
  holders
}

fn keep_asking(holders: [net.Conn]) {
  for holder in holders {
    check(is_answered(holder), "a holder goes on being answered")
  }
}

fn check_turned_away(address: Str) {
  connection = connect_from(address)
  connection.add(framed(query("www")))
  check(
    tasks.limit_waits(10s, () => connection.next()) is none,
    "{address} is closed with no reply",
  )
}

fn check_busy_network() {
  server = start_server()
  var holders = take_slots(List.filled_by(250, n => "127.66.0.{n + 1}"))
  for _ in 0..10 {
    _ = tasks.sleep(1s)
    keep_asking(holders)
    check(is_answered(connect_from("127.5.0.1")), "another network is answered")
    check_turned_away("127.66.0.251")
  }

  check(Client("127.66.0.251").ask("www") == text_reply("hi"), "UDP is still answered")
  Net.close(holders.remove(0))
  _ = tasks.sleep(100ms)
  check(is_answered(connect_from("127.66.0.251")), "a closed connection no longer counts")
  keep_asking(holders)
  server.stop()
}

fn check_wider_prefix() {
  server = start_server(["--ipv4-prefix=16"])
  holders = take_slots(List.filled(200, "127.66.0.1"))
  check_turned_away("127.66.9.1")
  check(is_answered(connect_from("127.67.0.1")), "the next /16 is answered")
  keep_asking(holders)
  server.stop()
}

fn check_silent_network() {
  server = start_server()
  holders = take_slots(List.filled(200, "127.66.0.1"))
  harness.wait_for_slot("127.66.0.2", "www", text_reply("hi"), 11s)
  check(holders.count(holder => is_answered(holder)) == share - 1, "only one has made way")
  server.stop()
}

// Each one's answers come to 12 MB, which is more than the system will buffer. The wait should take
// 10 s. Sooner than 30 s, it's not just the timeout for silence.
fn check_network_that_never_reads() {
  server = start_server()
  holders = take_slots(List.filled(200, "127.66.0.1"))
  for holder in holders { holder.add(framed(query("big")).repeat(3000)) }
  harness.wait_for_slot("127.66.0.2", "www", text_reply("hi"), 20s)
  for holder in holders { Net.close(holder) }
  server.stop()
}

fn main() {
  check_busy_network()
  check_wider_prefix()
  check_silent_network()
  check_network_that_never_reads()
}
