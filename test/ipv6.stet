// Tries the built server on real IPv6 sockets. It's skipped on a machine that has no ::1.
import io
import net
import settings
import ./harness { Client, Server, Setup, ask_over_tcp, check, text_reply, truncated_reply }

fn one_answer_each(host: Str) -> Setup {
  Setup { zone: "www text hi\n", options: ["--limit=1", "--window=1h", "--slip=1"], host }
}

fn check_ipv6_clients() {
  server = Server(one_answer_each("[::1]"))
  check(Client("::1", "::1").ask("www") == text_reply("hi"), "an IPv6 client is answered")
  check(Client("::1", "::1").ask("www") == truncated_reply, "its network is limited")
  ask_over_tcp("www", text_reply("hi"), "::1")
  server.stop()
}

// This is an IPv6 socket that takes IPv4 clients, as [::] is, but only this machine can reach it.
// The system gives their addresses as ::ffff:127.x.x.x, which are all in one IPv6 network.
fn check_ipv4_clients() {
  server = Server(one_answer_each("[::ffff:127.0.0.1]"))
  check(Client("127.1.0.1").ask("www") == text_reply("hi"), "an IPv4 client is answered")
  check(Client("127.1.0.2").ask("www") == truncated_reply, "its /24 is limited")
  check(Client("127.1.1.1").ask("www") == text_reply("hi"), "the next /24 isn't")
  ask_over_tcp("www", text_reply("hi"))
  server.stop()
}

fn check_ipv4_ranges() {
  options: List<Text> = [
    "--window=1m",
    "--slip=1",
    "--budget=100",
    "--budget-for=127.8.0.0/16=300",
    "--budget-for=127.8.7.0/24=none",
  ]
  server = Server(Setup { zone: harness.budget_zone(), options, host: "[::ffff:127.0.0.1]" })
  texts = harness.budget_texts()
  counts = ["127.1.0.1", "127.8.1.1", "127.8.2.1", "127.8.7.1"].map(address => {
    Client(net.any_host(address)).count_full_answers(texts[..10])
  })

  check(counts == [1, 3, 3, 10], "each IPv4 client has its range's budget")
  server.stop()
}

fn main() {
  if Udp.listen("::1", 0) is not :ok(_) {
    io.save(settings.path("SKIP_FILE") else panic("SKIP_FILE isn't set"), "there's no IPv6")
    return
  }

  check_ipv6_clients()
  check_ipv4_clients()
  check_ipv4_ranges()
}
