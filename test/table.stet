// Checks that the built server starts only with a table that fits in its memory, and that a client
// still gets a stream once a flood has filled that table.
import net
import ./harness { Client, ask_over_tcp, check, memory_limit, query, text_reply }

const example_zone: [u8] = embed "../example.zone"
const name_count = 200

// Each name has an answer of its own.
fn many_names() -> Text { List.filled_by(name_count, n => "n{n} text {n}\n").join("") }

// Returns the size that the server offers when it refuses these options.
fn offered_size(zone: Str, options: [Text], memory: Setting) -> Int {
  said = harness.refusal(zone, options, memory_limit(memory))
  line = said.lines().first_where(each => each.contains("--table-size"))
    else panic("the server doesn't name --table-size: {said}")
  [size] = line.words().filter_map(word => word.to_int()) else panic("no one size is in: {line}")
  size
}

// Each network asks for every name `times` times, which is within the limit.
fn flood(port: net.Port, network_count: Int, times: Int) {
  for network in 0..network_count {
    client = Client(net.any_host("127.{1 + network / 256}.{network % 256}.1"), port)
    for first in 0..name_count * times by 50 {
      for n in first..first + 50 { client.send(query("n{n % name_count}")) }
      for n in first..first + 50 {
        check(client.receive() == text_reply("{n % name_count}"), "the flood is answered")
      }
    }
  }
}

fn check_default_table(port: net.Port) {
  listen = "--listen=127.0.0.1:{port}"
  size = offered_size(many_names(), [listen], "32M")
  check(size < 100_000, "the default table doesn't fit in 32 MB")
  one_more = "--table-size={size + 1}"
  check(offered_size(many_names(), [listen, one_more], "32M") == size, "one more doesn't fit")

  options: List<Text> = [listen, "--table-size={size}"]
  harness.with_server(many_names(), options, variables: memory_limit("32M"), () => {
    flood(port, 500, 5)
    ask_over_tcp(port, "n7", text_reply("7"))
  })
}

fn check_example_starts(port: net.Port, options: [Text], memory: Setting) {
  harness.with_server(example_zone.utf8_lossy(), options, variables: memory_limit(memory), () => {
    ask_over_tcp(port, "www.example", text_reply("Hello from the zone file"))
  })
}

fn check_example_zone(port: net.Port) {
  listen = "--listen=127.0.0.1:{port}"
  _ = offered_size(example_zone.utf8_lossy(), [listen, "--limit=4096"], "1G")
  check_example_starts(port, [listen, "--limit=4096", "--table-size=1000"], "1G")
  check_example_starts(port, [listen], "128M")
}

fn main() {
  port = harness.free_port()
  check_default_table(port)
  check_example_zone(port)
}
