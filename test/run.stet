// Tries the built server on real sockets, for what the simulated network can't show: clients in
// several networks, the largest messages, and a flood. It needs all of 127.0.0.0/8, as Linux has.
import ./harness { Client, Server, Setup, ask_over_tcp, check, query, text_reply, truncated_reply }

const limit = 3
const name_count = 100_000
const flood_size = 500_000

fn longest_name() -> Text { "n".repeat(255) }

fn longest_text() -> Text { "t".repeat(4088) }

fn check_networks() {
  first = Client("127.1.0.1")
  neighbor = Client("127.1.15.254")
  stranger = Client("127.1.16.1")
  for _ in 0..limit {
    check(first.ask("n1") == text_reply("1"), "the first answers are sent")
  }

  first.send(query("n1"))
  check(neighbor.ask("n1") == truncated_reply, "a neighbor has the network's second refusal")
  check(stranger.ask("n1") == text_reply("1"), "another network has its own allowance")
  check(first.receive(100ms) is none, "the first refusal is dropped")
}

fn check_sizes() {
  client = Client("127.2.0.1")
  client.send([])
  client.send(query("n".repeat(65_501)))
  check(client.ask(longest_name()) == text_reply(longest_text()), "only a query is answered")
  ask_over_tcp(longest_name(), text_reply(longest_text()))
}

// Each name has an answer of its own, so this fills the table many times over.
fn check_every_name() {
  client = Client("127.3.0.1")
  for first in 0..name_count by 50 {
    for n in first..first + 50 { client.send(query("n{n}")) }
    for n in first..first + 50 {
      check(client.receive() == text_reply("{n}"), "n{n} is found")
    }
  }
}

// The system may lose any of a flood's datagrams, so this doesn't count the truncated replies.
fn check_flood() {
  victim = Client("127.0.0.1")
  packet = query(longest_name())
  answer = text_reply(longest_text())
  var full_count = 0
  for sent in 0..flood_size by 1000 {
    for _ in 0..1000 { victim.send(packet) }
    if sent % 50_000 == 0 { ask_over_tcp(longest_name(), answer) }
    while victim.receive(1ms) is some(reply) {
      if reply == answer { full_count += 1 } else { check(reply == truncated_reply, "it slips") }
    }
  }

  check(full_count == limit, "a flood gets {limit} full answers, and not {full_count}")
}

fn main() {
  var zone = "{longest_name()} text {longest_text()}\n"
  for n in 0..name_count { zone.add("n{n} text {n}\n") }

  options: List<Text> = ["--limit={limit}", "--window=1h", "--ipv4-prefix=20", "--table-size=1000"]
  server = Server(Setup { zone, options })
  check_networks()
  check_sizes()
  check_every_name()
  check_flood()
  server.stop()
}
