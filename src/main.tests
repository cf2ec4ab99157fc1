// These tests run the real main on a simulated network and clock.
import server/scenarios { checkpoint, run_command, send_sigterm, udp_connect_to, write_bytes }

with scenarios

const zone_text = "www ipv4 192.0.2.1\nmail ipv4 192.0.2.2\n"
const www_reply: List<u8> = ['R', 0, 0, 0, 7, 0, 0, 4, 192, 0, 2, 1]
const no_such_name_reply: List<u8> = ['R', 0, 0, 0, 7, 1]

fn with_server(options: [Str], scenario: fn()) {
  var settings: List<Str> = ["--listen", "127.0.0.1:8090", "--zone", "zone"]
  settings.extend(options)
  scenarios.run(main, settings: settings, files: [("zone", zone_text)], () => {
    udp_connect_to("udp", 8090)
    scenario()
  })
}

fn query(name: Str) -> List<u8> { concat([['Q', 0, 0, 0, 7, 1], name]) }

// Returns the reply, which is empty if there's none.
fn send(packet: [u8], client: Str = "udp") -> List<u8> {
  write_bytes(client, packet, 100ms).bytes()
}

test "a query is answered from the zone file" {
  with_server([], () => {
    expect send(query("www")) == www_reply
    expect send(query("ftp")) == no_such_name_reply
  })
}

test "a datagram that isn't a query gets no reply, and the server carries on" {
  with_server([], () => {
    expect send(www_reply).is_empty()
    expect send("Q").is_empty()
    expect send(query("a".repeat(256))).is_empty()
    expect send(query("a".repeat(255))) == no_such_name_reply
  })
}

test "a bad zone file stops the server from starting, and its line is named" {
  scenarios.run(main, autostart: false, files: [("zone", "www ipv4 192.0.2.1\nwww mx 1")], () => {
    result = run_command("--listen 127.0.0.1:8090 --zone zone")
    expect result.exit_code == 2
    expect result.stderr.contains("line 2: the type must be ipv4, ipv6 or text")
    expect run_command("--listen 127.0.0.1:8090 --zone missing").exit_code == 2
  })
}

test "SIGTERM stops the server at once" {
  with_server([], () => {
    since = checkpoint()
    send_sigterm()
    expect since.exit_codes() == [0] and checkpoint().at - since.at < 1000
  })
}
