// Fills the table of counts and the ledger from many networks.
part of harness

const flood_name_count = 200

// The names that `flood` asks for. Each has an answer of its own.
pub fn flood_zone() -> Text {
  List.filled_by(flood_name_count, n => "n{n} text {n}\n").join("")
}

// Gets `times` full answers for each of so many pairs of network and name. A network's counts grow
// side by side, and it waits for its answers, so the system loses none of its queries.
pub fn flood(pair_count: Int, times: Int) {
  for network in 0..pair_count.ceil_div(flood_name_count) {
    client = client_in_network(network)
    names = List.filled_by(min(pair_count - network * flood_name_count, flood_name_count), n => n)
    for _ in 0..times {
      for batch in names.chunks(50) {
        for n in batch { client.send(query("n{n}")) }
        for n in batch {
          check(client.receive() == text_reply("{n}"), "the flood is answered")
        }
      }
    }
  }
}

// The names in `budget_zone`, with their texts. Each of n00 to n99 has an excess of 100, mid has 50
// and big has 1000.
pub fn budget_texts() -> List<(Text, Text)> {
  numbered = List.filled_by(100, n => ("n{n.zero_pad(2)}", n.zero_pad(101)))
  numbered + [("mid", "m".repeat(51)), ("big", "b".repeat(1001))]
}

pub fn budget_zone() -> Text {
  lines = budget_texts().map(((name, text)) => "{name} text {text}\n")
  lines.join("") + "www.example ipv4 192.0.2.1\n"
}

// Asks once for each name, and returns how many were answered in full. The slip ratio has to be 1.
pub fn Client.count_full_answers(self, texts: [(Text, Text)]) -> Int {
  var count = 0
  for batch in texts.chunks(50) {
    for (name, _) in batch { @send(query(name)) }
    for (_, text) in batch {
      reply = @receive()
      if reply == text_reply(text) {
        count += 1
      } else {
        check(reply == truncated_reply, "it slips")
      }
    }
  }

  count
}

pub fn client_in_network(network: Int) -> Client {
  Client(net.any_host("127.{1 + network / 256}.{network % 256}.1"))
}
