// Tries the built server on real sockets, for what the simulated network can't show: clients in
// several networks, the largest messages, and a flood. It needs all of 127.0.0.0/8, as Linux has.
import exec
import io
import net
import settings
import tasks

const limit = 3
const name_count = 100_000
const flood_size = 500_000
const text_code: u8 = 3
const truncated_reply: List<u8> = ['R', 0, 0, 0, 7, 3]

fn check(is_true: Bool, what: Str) {
  if not is_true { panic("expected that {what}") }
}

fn query(name: Str) -> List<u8> { concat([['Q', 0, 0, 0, 7, text_code], name]) }

fn text_reply(text: Str) -> List<u8> {
  concat([['R', 0, 0, 0, 7, 0], u16(text.size).be_bytes(), text])
}

fn framed(message: [u8]) -> List<u8> { concat([u16(message.size).be_bytes(), message]) }

fn longest_name() -> Text { "n".repeat(255) }

fn longest_text() -> Text { "t".repeat(4088) }

type Client { socket: net.Socket, server_port: net.Port }

fn Client.new(from: net.Host, server_port: net.Port) -> Client {
  Client { socket: net.listen_udp(from, 0), server_port }
}

fn Client.send(self, packet: [u8]) {
  check(Udp.send(@socket, "127.0.0.1", @server_port, packet) is :sent, "a datagram is sent")
}

fn Client.receive(self, wait: Duration = 10s) -> List<u8>? {
  var reply = List<u8>()
  received = tasks.limit_waits(wait, () => Udp.receive(@socket, edit reply, 65_536))
  if received is :ok(_, _) { reply } else { none }
}

fn Client.ask(self, name: Str) -> List<u8>? {
  @send(query(name))
  @receive()
}

fn ask_over_tcp(port: net.Port, name: Str, expected: [u8]) {
  connection = net.connect("127.0.0.1", port)
  connection.add(framed(query(name)))
  var received = List<u8>()
  while received.size < 2 + expected.size {
    received.extend(tasks.limit_waits(10s, () => connection.next()) else break)
  }

  check(received == framed(expected), "a stream gets the whole answer")
}

fn check_networks(port: net.Port) {
  first = Client("127.1.0.1", port)
  neighbor = Client("127.1.15.254", port)
  stranger = Client("127.1.16.1", port)
  for _ in 0..limit {
    check(first.ask("n1") == text_reply("1"), "the first answers are sent")
  }

  first.send(query("n1"))
  check(neighbor.ask("n1") == truncated_reply, "a neighbor has the network's second refusal")
  check(stranger.ask("n1") == text_reply("1"), "another network has its own allowance")
  check(first.receive(100ms) is none, "the first refusal is dropped")
}

fn check_sizes(port: net.Port) {
  client = Client("127.2.0.1", port)
  client.send([])
  client.send(query("n".repeat(65_501)))
  check(client.ask(longest_name()) == text_reply(longest_text()), "only a query is answered")
  ask_over_tcp(port, longest_name(), text_reply(longest_text()))
}

// Each name has an answer of its own, so this fills the table many times over.
fn check_every_name(port: net.Port) {
  client = Client("127.3.0.1", port)
  for first in 0..name_count by 50 {
    for n in first..first + 50 { client.send(query("n{n}")) }
    for n in first..first + 50 {
      check(client.receive() == text_reply("{n}"), "n{n} is found")
    }
  }
}

// The system may lose any of a flood's datagrams, so this doesn't count the truncated replies.
fn check_flood(port: net.Port) {
  victim = Client("127.0.0.1", port)
  packet = query(longest_name())
  answer = text_reply(longest_text())
  var full_count = 0
  for sent in 0..flood_size by 1000 {
    for _ in 0..1000 { victim.send(packet) }
    if sent % 50_000 == 0 { ask_over_tcp(port, longest_name(), answer) }
    while victim.receive(1ms) is some(reply) {
      if reply == answer { full_count += 1 } else { check(reply == truncated_reply, "it slips") }
    }
  }

  check(full_count == limit, "a flood gets {limit} full answers, and not {full_count}")
}

fn main() {
  program = Env.get("PROGRAM") else panic("PROGRAM isn't set")
  port = settings.port("PORT") else panic("PORT isn't set")
  var zone = "{longest_name()} text {longest_text()}\n"
  for n in 0..name_count { zone.add("n{n} text {n}\n") }
  io.save("zone", zone)

  command = exec.any_program(program, [
    "--listen=127.0.0.1:{port}",
    "--zone=zone",
    "--limit={limit}",
    "--window=1h",
    "--ipv4-prefix=20",
    "--table-size=1000",
  ])
  :started(server) = exec.start(command, exec.Start { output: :pipe, error: :inherit })
    else panic("the server didn't start")
  check(Exec.stream(server, :output)?.next() is not none, "the server starts")

  check_networks(port)
  check_sizes(port)
  check_every_name(port)
  check_flood(port)
  check(exec.stop(server, :term, 10s) is :exited(0), "the server stops cleanly")
}
