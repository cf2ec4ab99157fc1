// What the scripts in this folder share: starting the built server, and talking to it.
part harness/server

import exec
import io
import net
import settings
import sockets { Sockets }
import streams { LineReader }
import tasks

const text_code: u8 = 3
const flood_name_count = 200
pub const truncated_reply: List<u8> = ['R', 0, 0, 0, 7, 3]

pub fn check(is_true: Bool, what: Str) {
  if not is_true { panic("expected that {what}") }
}

pub fn query(name: Str) -> List<u8> { concat([['Q', 0, 0, 0, 7, text_code], name]) }

pub fn text_reply(text: Str) -> List<u8> {
  concat([['R', 0, 0, 0, 7, 0], u16(text.size).be_bytes(), text])
}

pub fn framed(message: [u8]) -> List<u8> { concat([u16(message.size).be_bytes(), message]) }

// A UDP client, and the address that it sends to.
pub type Client { socket: net.Socket, server: net.Host, port: net.Port }

pub fn Client.new(from: net.Host, server: net.Host = "127.0.0.1") -> Client {
  Client { socket: net.listen_udp(from, 0), server, port: port() }
}

pub fn Client.send(self, packet: [u8]) {
  check(Udp.send(@socket, @server, @port, packet) is :sent, "a datagram is sent")
}

pub fn Client.receive(self, wait: Duration = 10s) -> List<u8>? {
  var reply = List<u8>()
  received = tasks.limit_waits(wait, () => Udp.receive(@socket, edit reply, 65_536))
  if received is :ok(_, _) { reply } else { none }
}

pub fn Client.ask(self, name: Str) -> List<u8>? {
  @send(query(name))
  @receive()
}

pub fn connect(server: net.Host = "127.0.0.1") -> net.Conn { net.connect(server, port()) }

pub fn connect_from(address: Str) -> net.Conn {
  :ok(connection) = Sockets.open(:ipv4) else panic("a socket can't be opened")
  check(Sockets.bind(connection, net.any_host(address), 0) is :done, "{address} is this machine's")
  check(Sockets.connect(connection, "127.0.0.1", port()) is :connected, "{address} connects")
  connection
}

pub fn is_answered(connection: net.Conn, name: Str, expected: [u8]) -> Bool {
  connection.add(framed(query(name)))
  var received = List<u8>()
  while received.size < 2 + expected.size {
    received.extend(tasks.limit_waits(10s, () => connection.next()) else break)
  }

  received == framed(expected)
}

pub fn ask_over_tcp(name: Str, expected: [u8], server: net.Host = "127.0.0.1") {
  check(is_answered(connect(server), name, expected), "a stream gets the whole answer")
}

// The names that `flood` asks for. Each has an answer of its own.
pub fn flood_zone() -> Text {
  List.filled_by(flood_name_count, n => "n{n} text {n}\n").join("")
}

// Gets `times` full answers for each of so many pairs of network and name. A network's counts grow
// side by side, and it waits for its answers, so the system loses none of its queries.
pub fn flood(pair_count: Int, times: Int) {
  for network in 0..pair_count.ceil_div(flood_name_count) {
    client = client_in_network(network)
    names = List.filled_by(min(pair_count - network * flood_name_count, flood_name_count), n => n)
    for _ in 0..times {
      for batch in names.chunks(50) {
        for n in batch { client.send(query("n{n}")) }
        for n in batch {
          check(client.receive() == text_reply("{n}"), "the flood is answered")
        }
      }
    }
  }
}

// The names in `budget_zone`, with their texts. Each of n00 to n99 has an excess of 100, mid has 50
// and big has 1000.
pub fn budget_texts() -> List<(Text, Text)> {
  numbered = List.filled_by(100, n => ("n{n.zero_pad(2)}", n.zero_pad(101)))
  numbered + [("mid", "m".repeat(51)), ("big", "b".repeat(1001))]
}

pub fn budget_zone() -> Text {
  lines = budget_texts().map(((name, text)) => "{name} text {text}\n")
  lines.join("") + "www.example ipv4 192.0.2.1\n"
}

// Asks once for each name, and returns how many were answered in full. The slip ratio has to be 1.
pub fn Client.count_full_answers(self, texts: [(Text, Text)]) -> Int {
  var count = 0
  for batch in texts.chunks(50) {
    for (name, _) in batch { @send(query(name)) }
    for (_, text) in batch {
      reply = @receive()
      if reply == text_reply(text) {
        count += 1
      } else {
        check(reply == truncated_reply, "it slips")
      }
    }
  }

  count
}

pub fn client_in_network(network: Int) -> Client {
  Client(net.any_host("127.{1 + network / 256}.{network % 256}.1"))
}

pub fn port() -> net.Port { settings.port("PORT") else panic("PORT isn't set") }
