// What the scripts in this folder share: starting the built server, and talking to it.
import exec
import io
import net
import settings
import tasks

const text_code: u8 = 3
pub const truncated_reply: List<u8> = ['R', 0, 0, 0, 7, 3]

pub fn check(is_true: Bool, what: Str) {
  if not is_true { panic("expected that {what}") }
}

pub fn query(name: Str) -> List<u8> { concat([['Q', 0, 0, 0, 7, text_code], name]) }

pub fn text_reply(text: Str) -> List<u8> {
  concat([['R', 0, 0, 0, 7, 0], u16(text.size).be_bytes(), text])
}

pub fn framed(message: [u8]) -> List<u8> { concat([u16(message.size).be_bytes(), message]) }

// A UDP client, and the address that it sends to.
pub type Client { socket: net.Socket, server: net.Host, server_port: net.Port }

pub fn Client.new(from: net.Host, server_port: net.Port, server: net.Host = "127.0.0.1") -> Client {
  Client { socket: net.listen_udp(from, 0), server, server_port }
}

pub fn Client.send(self, packet: [u8]) {
  check(Udp.send(@socket, @server, @server_port, packet) is :sent, "a datagram is sent")
}

pub fn Client.receive(self, wait: Duration = 10s) -> List<u8>? {
  var reply = List<u8>()
  received = tasks.limit_waits(wait, () => Udp.receive(@socket, edit reply, 65_536))
  if received is :ok(_, _) { reply } else { none }
}

pub fn Client.ask(self, name: Str) -> List<u8>? {
  @send(query(name))
  @receive()
}

pub fn is_answered(connection: net.Conn, name: Str, expected: [u8]) -> Bool {
  connection.add(framed(query(name)))
  var received = List<u8>()
  while received.size < 2 + expected.size {
    received.extend(tasks.limit_waits(10s, () => connection.next()) else break)
  }

  received == framed(expected)
}

pub fn ask_over_tcp(port: net.Port, name: Str, expected: [u8], server: net.Host = "127.0.0.1") {
  check(is_answered(net.connect(server, port), name, expected), "a stream gets the whole answer")
}

pub fn free_port() -> net.Port { settings.port("PORT") else panic("PORT isn't set") }

pub fn memory_limit(size: Setting) -> List<exec.EnvVar> {
  [exec.EnvVar { name: "STET_MEMORY", value: size }]
}

fn server_command(zone: Str, options: [Text]) -> exec.Command {
  program = Env.get("PROGRAM") else panic("PROGRAM isn't set")
  io.save("zone", zone)
  var arguments: List<Text> = ["--zone=zone"]
  arguments.extend(options)
  exec.any_program(program, arguments)
}

// Returns what a server that refuses to start says on standard error.
pub fn refusal(zone: Str, options: [Text], variables: List<exec.EnvVar>) -> Text {
  start = exec.Start { settings: variables }
  ended = exec.run(server_command(zone, options), start, timeout: 20s) catch _ {
    panic("expected that the server refuses to start with {options}")
  }

  check(ended.status is :exited(2), "the server exits with 2")
  check(ended.unchecked_output.is_empty(), "the server never listens")
  ended.error.utf8_lossy()
}

// Runs `checks` while the server is listening, and then stops it.
pub fn with_server<E>(
  zone: Str,
  options: [Text],
  limits: List<exec.ResourceLimit> = [],
  variables: List<exec.EnvVar> = [],
  checks: fn() fails E,
) {
  command = server_command(zone, options)
  start = exec.Start { output: :pipe, error: :inherit, limits, settings: variables }
  :started(server) = exec.start(command, start) else panic("the server didn't start")
  check(Exec.stream(server, :output)?.next() is not none, "the server starts")
  checks()
  check(exec.stop(server, :term, 10s) is :exited(0), "the server stops cleanly")
}
