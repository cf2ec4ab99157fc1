import tasks
import server/scenarios { udp_connect_to, wait }
import ./scenes {
  ask_from, framed, ipv4_code, no_such_name_reply, over_udp, query, send, text_code,
  truncated_reply, with_server, www_reply,
}

with scenarios

fn range_budget(text: Str) -> RangeBudget { RangeBudget.read(text) else panic("a test's is valid") }

fn budget_of(network: Str, chosen: Str) -> Budget? {
  budgets = Budgets(1, chosen.words().map(word => range_budget(word)))
  budgets.for_network(addr.parse(network) else panic("a test's address is valid"))
}

test budget_of {
  "192.0.255.0", "192.0.0.0/16=2"                              => 2
  "192.1.0.0", "192.0.0.0/16=2"                                => 1
  "192.0.2.0", "192.0.0.0/16=2 192.0.2.0/24=none"              => none
  "192.0.2.0", "192.0.2.0/24=0 0.0.0.0/0=none"                 => 0
  "192.0.2.0", "::/0=2 c000:200::/24=3 ::ffff:192.0.2.0/120=4" => 1
  "2001:db8:0:100::", "0.0.0.0/0=2 32.1.0.0/16=3"              => 1
  "2001:db8:0:100::", "2001:db8::/48=2 ::/0=3 2001:db8::/56=4" => 2
}

test "a range's budget reads back as it's written" {
  text = each("192.0.0.0/16=50000", "2001:db8::/48=none", "0.0.0.0/0=0", "::1/128=2147483647")
  expect "{range_budget(text)}" == text
}

test "anything else is malformed" {
  for text in [
    "", "=1", "10.0.0.0/8", "10.0.0.0/8=", "10.0.0.0/8=-1", "10.0.0.0/8=2147483648",
    "10.0.0.0/8=1k", "10.0.0.0/8=None", "10.0.0.0/8=1=2", "10.0.0.0/=1", "10.0.0.0/33=1",
    "10.0.0.1/8=1", "10/8=1", "2001:db8::/129=1", "2001:db8::1/48=1",
  ] {
    expect RangeBudget.read(text) is none
  }
}

test "a budget of 0 is set, and none isn't" {
  expect not Budgets().is_any_set() and Budgets(0).is_any_set()
  expect not Budgets(none, [range_budget("::/0=none")]).is_any_set()
  expect Budgets(none, [range_budget("::/0=none"), range_budget("::/1=0")]).is_any_set()
}

type Length = Int where 0 <= it <= 8

// Each range is the leading bits of a byte, which is the first of an IPv4 address.
test "the longest range that holds a network wins, whatever the order" (
  elsewhere: Budget?,
  drawn: List<(u8, Length, Budget?)>,
) {
  var by_bits = Map<Text, RangeBudget>()
  for (byte, length, budget) in drawn {
    range = Net.new(:v4(u32(byte) << 24), length) else panic("it fits IPv4")
    by_bits[byte.to_radix(2, 8)[..length]] = RangeBudget { range, budget }
  }

  budgets = Budgets(elsewhere, by_bits.values())
  for byte in 0..256 {
    holders = by_bits.keys().filter(bits => byte.to_radix(2, 8).starts_with(bits))
    longest = holders.max_by(bits => bits.size)
    expected = if longest is some(bits) { by_bits[bits].budget } else { elsewhere }
    expect budgets.for_network(:v4(u32(byte) << 24)) == expected
  }
}

// The rest are scenes. In their zone, each of n00 to n99 has an excess of 100, mid has 50, big has
// 1000, and www.example has none.
fn text_of(name: Str) -> Text {
  name.pad_end(if name == "mid" { 51 } else if name == "big" { 1001 } else { 101 }, '.')
}

fn numbered_names(count: Int) -> List<Text> { List.filled_by(count, n => "n{n.zero_pad(2)}") }

fn text_reply(name: Str) -> List<u8> {
  concat([['R', 0, 0, 0, 7, 0], u16(text_of(name).size).be_bytes(), text_of(name)])
}

fn budget_zone() -> Text {
  lines = (numbered_names(100) + ["mid", "big"]).map(name => "{name} text {text_of(name)}\n")
  lines.join("") + "www.example ipv4 192.0.2.1\n"
}

// Asks for each name in turn. Returns F for each full answer, T for each truncated reply, and a dot
// where there's no reply.
fn marks(names: Str, from: Str = "127.1.0.1") -> Text {
  names.words().map(name => mark(name, from)).join("")
}

fn mark(name: Str, from: Str) -> Text {
  is_address = name == "www.example"
  reply = over_udp(name, if is_address { ipv4_code } else { text_code }, from)
  if reply == "nothing" { return "." }
  if reply == "truncated" { return "T" }
  expect reply == if is_address { "192.0.2.1" } else { text_of(name) }
  "F"
}

test "a network's names share its budget, and its refusals slip by their own counts" {
  with_server("--window 1m --budget 300 --slip 2", budget_zone(), () => {
    expect marks("n00 n01 n02") == "FFF"
    expect marks("n03 n03 n03 n03 n04 n05", "127.1.0.2") == ".T.T.."
    expect send(framed(query("n03", text_code)), "tcp") == framed(text_reply("n03"))
    expect marks("www.example ".repeat(6), "127.1.0.2") == "FFFFF."
    expect marks("n03", "127.2.0.1") == "F"
  })
}

test "a refused large answer doesn't block a smaller one that fits" {
  with_server(
    "--window 1m --slip 1 --budget 250",
    budget_zone(),
    () => expect marks("big n00 n01 n02 mid mid") == "TFFTFT",
  )
}

test "a budget of 0 allows only the answers that have no excess" {
  with_server("--window 1m --slip 1 --budget 0", budget_zone(), () => {
    expect marks("mid www.example") == "TF"
    expect send(query("unknown")) == no_such_name_reply
  })
}

test "an answer that the limit refuses uses none of the budget" {
  with_server("--window 1m --slip 1 --budget 300 --limit 1", budget_zone(), () => {
    expect marks("n00 n00 n00 n00 n00 n01 n02 n03") == "FTTTTFFT"
  })
}

test "the budget's window slides, and an answer that it refuses uses none of the limit" {
  with_server("--slip 1 --budget 200 --limit 1 --window 2s", budget_zone(), () => {
    expect marks("n00") == "F"
    wait(1s)
    expect marks("n01 n02") == "FT"
    wait(1.5s)
    expect marks("n02 n03") == "FT"
  })
}

test "forgetting a count doesn't forget spending" {
  with_server("--window 1m --slip 1 --budget 200 --table-size 1", budget_zone(), () => {
    expect marks("n00 n01 ".repeat(50)) == "FF" + "T".repeat(98)
  })
}

test "the spending of the least recent network is forgotten" {
  with_server("--window 1m --slip 1 --budget 100 --budget-networks 2", budget_zone(), () => {
    asked = [(1, "n00"), (2, "n00"), (1, "n01"), (3, "n00"), (1, "n01"), (2, "n01")]
    expect asked.map(((network, name)) => marks(name, "127.{network}.0.1")).join("") == "FFTFTF"
  })
}

test "a stream, or a datagram that isn't a query, neither spends nor pushes spending out" {
  with_server("--window 1m --slip 1 --budget 100 --budget-networks 1", budget_zone(), () => {
    expect send(framed(query("n00", text_code)), "tcp") == framed(text_reply("n00"))
    expect marks("n00", "127.0.0.1") == "F"
    expect marks("n00") == "F"
    expect send(framed(query("n01", text_code)), "tcp") == framed(text_reply("n01"))
    expect ask_from(["127.2.0.1"], www_reply).is_empty()
    expect marks("n01") == "T"
  })
}

test "clients that ask at once share one budget" {
  with_server("--window 1m --slip 1 --budget 200", budget_zone(), () => {
    names = numbered_names(6)
    for name in names { udp_connect_to(name, 8090) }
    replies = simulate(only: [], () => tasks.map(names, name => send(query(name, text_code), name)))
    expect names.count(name => replies.has(text_reply(name))) == 2
    expect replies.count(reply => reply == truncated_reply) == 4
  })
}

test "each network in a range has its own budget, by the longest range" {
  ranges = each(
    "--budget-for 127.8.0.0/16=300 --budget-for 127.8.7.0/24=none",
    "--budget-for 127.8.7.0/24=none --budget-for 127.8.0.0/16=300",
  )
  (budget, elsewhere) = each(("--budget 100", "FTTTTTTTTT"), ("", "FFFFFFFFFF"))
  mapping = each("", "::ffff:")
  with_server("--window 1m --slip 1 {budget} {ranges}", budget_zone(), () => {
    names = numbered_names(10).join(" ")
    expect marks(names, "{mapping}127.1.0.1") == elsewhere
    expect marks(names, "{mapping}127.8.1.1") == "FFFTTTTTTT"
    expect marks(names, "{mapping}127.8.2.1") == "FFFTTTTTTT"
    expect marks(names, "{mapping}127.8.7.1") == "FFFFFFFFFF"
    expect marks("n50 ".repeat(6), "{mapping}127.8.7.1") == "FFFFFT"
  })
}

test "an IPv6 range holds IPv6 networks, and no IPv4 client" {
  with_server(
    "--window 1m --slip 1 --budget-for ::/0=100 --budget-for 2001:db8::/48=200",
    budget_zone(),
    () => {
      expect marks("n00", "2001:db8::1") + marks("n01 n02", "2001:db8:0:ff::1") == "FFT"
      expect marks("n00 n01 n02", "2001:db8:0:100::1") == "FFT"
      expect marks("n00 n01 n02", "2001:db9::1") == "FTT"
      expect marks("n00 n01 n02", "::ffff:127.1.0.1") == "FFF"
    },
  )
}

test "a network with no budget doesn't push another's spending out" {
  with_server(
    "--window 1m --slip 1 --budget 100 --budget-for 127.8.0.0/16=none --budget-networks 1",
    budget_zone(),
    () => {
      expect marks("n00") + marks("n00", "127.8.0.1") + marks("n01") == "FFT"
    },
  )
}
