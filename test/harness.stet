// What the scripts in this folder share: starting the built server, and talking to it.
import exec
import io
import net
import settings
import sockets { Sockets }
import streams { LineReader }
import tasks

const text_code: u8 = 3
const flood_name_count = 200
pub const truncated_reply: List<u8> = ['R', 0, 0, 0, 7, 3]
pub const reloaded = "resolver: reloaded the zone"

pub fn check(is_true: Bool, what: Str) {
  if not is_true { panic("expected that {what}") }
}

pub fn query(name: Str) -> List<u8> { concat([['Q', 0, 0, 0, 7, text_code], name]) }

pub fn text_reply(text: Str) -> List<u8> {
  concat([['R', 0, 0, 0, 7, 0], u16(text.size).be_bytes(), text])
}

pub fn framed(message: [u8]) -> List<u8> { concat([u16(message.size).be_bytes(), message]) }

// A UDP client, and the address that it sends to.
pub type Client { socket: net.Socket, server: net.Host, server_port: net.Port }

pub fn Client.new(from: net.Host, server_port: net.Port, server: net.Host = "127.0.0.1") -> Client {
  Client { socket: net.listen_udp(from, 0), server, server_port }
}

pub fn Client.send(self, packet: [u8]) {
  check(Udp.send(@socket, @server, @server_port, packet) is :sent, "a datagram is sent")
}

pub fn Client.receive(self, wait: Duration = 10s) -> List<u8>? {
  var reply = List<u8>()
  received = tasks.limit_waits(wait, () => Udp.receive(@socket, edit reply, 65_536))
  if received is :ok(_, _) { reply } else { none }
}

pub fn Client.ask(self, name: Str) -> List<u8>? {
  @send(query(name))
  @receive()
}

pub fn connect_from(address: Str, port: net.Port) -> net.Conn {
  :ok(connection) = Sockets.open(:ipv4) else panic("a socket can't be opened")
  check(Sockets.bind(connection, net.any_host(address), 0) is :done, "{address} is this machine's")
  check(Sockets.connect(connection, "127.0.0.1", port) is :connected, "{address} connects")
  connection
}

pub fn is_answered(connection: net.Conn, name: Str, expected: [u8]) -> Bool {
  connection.add(framed(query(name)))
  var received = List<u8>()
  while received.size < 2 + expected.size {
    received.extend(tasks.limit_waits(10s, () => connection.next()) else break)
  }

  received == framed(expected)
}

pub fn ask_over_tcp(port: net.Port, name: Str, expected: [u8], server: net.Host = "127.0.0.1") {
  check(is_answered(net.connect(server, port), name, expected), "a stream gets the whole answer")
}

// The names that `flood` asks for. Each has an answer of its own.
pub fn flood_zone() -> Text {
  List.filled_by(flood_name_count, n => "n{n} text {n}\n").join("")
}

// Gets `times` full answers for each of so many pairs of network and name. A network's counts grow
// side by side, and it waits for its answers, so the system loses none of its queries.
pub fn flood(port: net.Port, pair_count: Int, times: Int) {
  for network in 0..pair_count.ceil_div(flood_name_count) {
    client = client_in_network(network, port)
    names = List.filled_by(min(pair_count - network * flood_name_count, flood_name_count), n => n)
    for _ in 0..times {
      for batch in names.chunks(50) {
        for n in batch { client.send(query("n{n}")) }
        for n in batch {
          check(client.receive() == text_reply("{n}"), "the flood is answered")
        }
      }
    }
  }
}

// The names in `budget_zone`, with their texts. Each of n00 to n99 has an excess of 100, mid has 50
// and big has 1000.
pub fn budget_texts() -> List<(Text, Text)> {
  numbered = List.filled_by(100, n => ("n{n.zero_pad(2)}", n.zero_pad(101)))
  numbered + [("mid", "m".repeat(51)), ("big", "b".repeat(1001))]
}

pub fn budget_zone() -> Text {
  lines = budget_texts().map(((name, text)) => "{name} text {text}\n")
  lines.join("") + "www.example ipv4 192.0.2.1\n"
}

// Asks once for each name, and returns how many were answered in full. The slip ratio has to be 1.
pub fn Client.count_full_answers(self, texts: [(Text, Text)]) -> Int {
  var count = 0
  for batch in texts.chunks(50) {
    for (name, _) in batch { @send(query(name)) }
    for (_, text) in batch {
      reply = @receive()
      if reply == text_reply(text) {
        count += 1
      } else {
        check(reply == truncated_reply, "it slips")
      }
    }
  }

  count
}

pub fn client_in_network(network: Int, port: net.Port) -> Client {
  Client(net.any_host("127.{1 + network / 256}.{network % 256}.1"), port)
}

pub fn free_port() -> net.Port { settings.port("PORT") else panic("PORT isn't set") }

pub fn file_limit(count: Int) -> List<exec.ResourceLimit> {
  [exec.ResourceLimit { resource: :files, soft: count, hard: count }]
}

pub fn memory_limit(size: Setting) -> List<exec.EnvVar> {
  [exec.EnvVar { name: "STET_MEMORY", value: size }]
}

pub fn command(arguments: List<Text>) -> exec.Command {
  exec.any_program(Env.get("PROGRAM") else panic("PROGRAM isn't set"), arguments)
}

fn server_command(zone: Str, options: [Text]) -> exec.Command {
  io.save("zone", zone)
  var arguments: List<Text> = ["--zone=zone"]
  arguments.extend(options)
  command(arguments)
}

// Returns what a server that refuses to start says on standard error.
pub fn refusal(zone: Str, options: [Text], variables: List<exec.EnvVar>) -> Text {
  start = exec.Start { settings: variables }
  ended = exec.run(server_command(zone, options), start, timeout: 20s) catch _ {
    panic("expected that the server refuses to start with {options}")
  }

  check(ended.status is :exited(2), "the server exits with 2")
  check(ended.unchecked_output.is_empty(), "the server never listens")
  ended.error.utf8_lossy()
}

// Returns the size of table that the server offers when it refuses these options.
pub fn offered_size(zone: Str, options: [Text], memory: Setting) -> Int {
  said = refusal(zone, options, memory_limit(memory))
  line = said.lines().first_where(each => each.contains("--table-size"))
    else panic("the server doesn't name --table-size: {said}")
  [size] = line.words().filter_map(word => word.to_int()) else panic("no one size is in: {line}")
  size
}

fn launch_server(zone: Str, options: [Text], start: exec.Start) -> exec.Child {
  :started(server) =
    exec.start(server_command(zone, options), start) else panic("the server didn't start")
  server
}

pub fn wait_until_listening(server: exec.Child) {
  check(Exec.stream(server, :output)?.next() is not none, "the server starts")
}

pub fn stop_server(server: exec.Child) {
  check(exec.stop(server, :term, 10s) is :exited(0), "the server stops cleanly")
}

// Runs `checks` while the server is listening, and then stops it.
pub fn with_server<E>(
  zone: Str,
  options: [Text],
  limits: List<exec.ResourceLimit> = [],
  variables: List<exec.EnvVar> = [],
  checks: fn() fails E,
) {
  start = exec.Start { output: :pipe, error: :inherit, limits, settings: variables }
  server = launch_server(zone, options, start)
  wait_until_listening(server)
  checks()
  stop_server(server)
}

// A running server that a script sends SIGHUP to, and whose reports it reads.
pub type Server { child: exec.Child, log: net.ConnId, lines: LineReader }

pub fn Server.new(
  zone: Str,
  options: [Text],
  limits: List<exec.ResourceLimit> = [],
  variables: List<exec.EnvVar> = [],
) -> Server {
  server = Server.launch(zone, options, limits, variables)
  server.wait_until_listening()
  server
}

// Returns at once, while the server is still starting.
pub fn Server.launch(
  zone: Str,
  options: [Text],
  limits: List<exec.ResourceLimit> = [],
  variables: List<exec.EnvVar> = [],
) -> Server {
  start = exec.Start { output: :pipe, error: :pipe, limits, settings: variables }
  child = launch_server(zone, options, start)
  log = Exec.stream(child, :error) else panic("the log is a pipe")
  Server { child, log, lines: LineReader(4096) }
}

pub fn Server.wait_until_listening(self) { wait_until_listening(@child) }

pub fn Server.send_sighup(self) {
  check(Exec.signal(@child, :hup, false) is :done, "SIGHUP is sent")
}

fn Server.bytes_read(self) -> Int {
  pid = Exec.pid(@child)
  io.read_text("/proc/{pid}/io").words().get(1)?.to_int() else panic("Linux counts what's read")
}

// Sends SIGHUP, and returns once the server is reading a large file.
pub fn Server.begin_reload(self) {
  earlier = @bytes_read()
  @send_sighup()
  @wait_until_reading(earlier)
}

// Returns once the server has read 100 KB more than `earlier`.
pub fn Server.wait_until_reading(self, earlier: Int = 0) {
  deadline = Clock.monotonic() + 20s
  while @bytes_read() - earlier < 100_000 {
    check(Clock.monotonic() < deadline, "the server reads the file")
    _ = tasks.sleep(1ms)
  }
}

// Skips any line that the listener or the runtime logs.
pub fn Server.next_report(edit self) -> Text {
  loop {
    check(tasks.limit_waits(60s, () => @log.next_line(edit @lines)), "a reload is reported")
    line = @lines.line().utf8_lossy()
    if line.starts_with("resolver: ") { return line }
  }
}

// Renames a file that holds `zone` over the zone file, sends SIGHUP, and returns the report.
pub fn Server.report_for(edit self, zone: Str) -> Text {
  io.save("zone", zone, durable: false)
  @send_sighup()
  @next_report()
}

pub fn Server.reload(edit self, zone: Str) {
  report = @report_for(zone)
  check(report == reloaded, "the zone is taken, and not: {report}")
}

pub fn Server.stop(self) { stop_server(@child) }
