// Tries the built server on real IPv6 sockets. It's skipped on a machine that has no ::1.
import io
import net
import settings
import ./harness { Client, ask_over_tcp, check, text_reply, truncated_reply }

fn with_server<E>(address: Str, checks: fn() fails E) {
  options: List<Text> = ["--listen={address}", "--limit=1", "--window=1h", "--slip=1"]
  harness.with_server("www text hi\n", options, checks)
}

fn check_ipv6_clients(port: net.Port) {
  with_server("[::1]:{port}", () => {
    check(Client("::1", port, "::1").ask("www") == text_reply("hi"), "an IPv6 client is answered")
    check(Client("::1", port, "::1").ask("www") == truncated_reply, "its network is limited")
    ask_over_tcp(port, "www", text_reply("hi"), "::1")
  })
}

// This is an IPv6 socket that takes IPv4 clients, as [::] is, but only this machine can reach it.
// The system gives their addresses as ::ffff:127.x.x.x, which are all in one IPv6 network.
fn check_ipv4_clients(port: net.Port) {
  with_server("[::ffff:127.0.0.1]:{port}", () => {
    check(Client("127.1.0.1", port).ask("www") == text_reply("hi"), "an IPv4 client is answered")
    check(Client("127.1.0.2", port).ask("www") == truncated_reply, "its /24 is limited")
    check(Client("127.1.1.1", port).ask("www") == text_reply("hi"), "the next /24 isn't")
    ask_over_tcp(port, "www", text_reply("hi"))
  })
}

fn check_ipv4_ranges(port: net.Port) {
  options: List<Text> = [
    "--listen=[::ffff:127.0.0.1]:{port}",
    "--window=1m",
    "--slip=1",
    "--budget=100",
    "--budget-for=127.8.0.0/16=300",
    "--budget-for=127.8.7.0/24=none",
  ]
  harness.with_server(harness.budget_zone(), options, () => {
    texts = harness.budget_texts()
    counts = ["127.1.0.1", "127.8.1.1", "127.8.2.1", "127.8.7.1"].map(address => {
      Client(net.any_host(address), port).count_full_answers(texts[..10])
    })

    check(counts == [1, 3, 3, 10], "each IPv4 client has its range's budget")
  })
}

fn main() {
  if Udp.listen("::1", 0) is not :ok(_) {
    io.save(settings.path("SKIP_FILE") else panic("SKIP_FILE isn't set"), "there's no IPv6")
    return
  }

  port = harness.free_port()
  check_ipv6_clients(port)
  check_ipv4_clients(port)
  check_ipv4_ranges(port)
}
