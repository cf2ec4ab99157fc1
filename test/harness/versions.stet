// Zones that come in numbered versions, so that the reply for www.example shows which is served.
part of harness

pub const large_name_count = 1_000_000
const www_query = query("www.example", ipv4_code)

pub fn small_zone(version: u8) -> Text { "www.example ipv4 192.0.2.{version}\n" }

pub fn small_reply(version: u8) -> List<u8> { ['R', 0, 0, 0, 7, 0, 0, 4, 192, 0, 2, version] }

// It takes time to read. Versions 1 and 2 have one size, and differ in their first and last lines.
pub fn large_zone(version: u8) -> Text {
  others = List.filled_by(large_name_count, n => "n{n} text {n}\n").join("")
  "{small_zone(version)}{others}www.example ipv4 198.51.100.{version}\n"
}

pub fn large_reply(version: u8) -> List<u8> {
  concat([small_reply(version), [0, 4, 198, 51, 100, version]])
}

// The limit is too high to refuse any query.
pub fn reloading(zone: Str) -> Setup {
  options: List<Text> = ["--window=1m", "--limit=2000000000", "--table-size=10"]
  Setup { zone, options, keeps_reports: true }
}

pub fn www_over_udp(client: Client) -> List<u8> {
  client.send(www_query)
  client.receive() else panic("a datagram isn't answered")
}

pub fn www_over_tcp(connection: net.Conn) -> List<u8> {
  exchange(connection, www_query) else panic("a stream is closed")
}
