// What the scenes share. A scene is a test that runs the real main on a simulated machine, network
// and clock. Each is in the .tests file of the module that it's about.
import fake_net
import net
import unix { Machine }
import server/scenarios {
  CommandResult, HostProcess, checkpoint, reload_config, udp_connect_to, wait, write_bytes,
}
import ./main

pub const usual_zone = "www ipv4 192.0.2.1\nmail ipv4 192.0.2.2\n"
pub const www_reply: List<u8> = ['R', 0, 0, 0, 7, 0, 0, 4, 192, 0, 2, 1]
pub const no_such_name_reply: List<u8> = ['R', 0, 0, 0, 7, 1]
const no_records_reply: List<u8> = ['R', 0, 0, 0, 7, 2]
pub const truncated_reply: List<u8> = ['R', 0, 0, 0, 7, 3]

pub const reloaded = "resolver: reloaded the zone"
pub const not_reloaded = "resolver: the reload failed, so the old zone stays: "

pub const ipv4_code: u8 = 1
pub const ipv6_code: u8 = 2
pub const text_code: u8 = 3

// Runs `scene` on a machine that has the file "zone", and no server yet.
pub fn with_machine(zone_text: Str = usual_zone, scene: fn()) {
  scenarios.run(main.main, autostart: false, files: [("zone", zone_text)], scene)
}

// Runs `scene` once a server is listening. With `memory`, the machine has only that many bytes.
pub fn with_server(options: Str, zone_text: Str = usual_zone, memory: Int? = none, scene: fn()) {
  with_machine(zone_text, () => {
    if memory is some(total) { set_memory(total) }
    scenarios.start(command_line(options).words().map(word => copy word))
    udp_connect_to("udp", 8090)
    scene()
  })
}

// Returns at once, for a scene that watches a server start or has two.
pub fn launch(port: Int = 8090) -> HostProcess { scenarios.start_command(command_line("", port)) }

// Returns once the server has exited, for a scene in which it refuses to start.
pub fn run_to_exit(options: Str = "", port: Int = 8090) -> CommandResult {
  scenarios.run_command(command_line(options, port))
}

fn command_line(options: Str, port: Int = 8090) -> Text {
  "--listen [::]:{port} --zone zone {options}"
}

// The simulated process has no limit of its own, so the server asks about the machine.
pub fn set_memory(total: Int) {
  Machine.memory.answer_next(:ok(unix.Memory { total, available: total }))
}

pub fn query(name: Str, type_code: u8 = ipv4_code) -> List<u8> {
  concat([['Q', 0, 0, 0, 7, type_code], name])
}

pub fn framed(message: [u8]) -> List<u8> { concat([u16(message.size).be_bytes(), message]) }

// Returns the reply, which is empty if there's none. A client with any new name is a stream.
pub fn send(packet: [u8], client: Str = "udp") -> List<u8> {
  write_bytes(client, packet, 100ms).bytes()
}

// Sends `packet` from each address in turn. Returns all that the server sends, with the
// address that it's for, since the simulated network delivers nothing to a forged one.
pub fn ask_from(addresses: [Str], packet: List<u8> = query("www")) -> List<(Text, List<u8>)> {
  earlier_count = Udp.reply.calls.size
  for address in addresses {
    fake_net.at(address)
    expect Udp.send(net.listen_udp("::", 0), "::1", 8090, packet) == :sent
    wait(1ms)
  }

  Udp.reply.calls[earlier_count..].map(call => {
    recipient = call.args.to.endpoint() else panic("a UDP sender has an address")
    ("{recipient.address}", call.args.bytes)
  })
}

// Returns an address as it's written, a text, or a word for any other reply.
pub fn described(reply: [u8]) -> Text {
  if reply == no_such_name_reply { return "no-such-name" }
  if reply == no_records_reply { return "no-records" }
  if reply == truncated_reply { return "truncated" }
  expect reply[..6] == www_reply[..6] and reply.be16(6) == u16(reply.size - 8)
  if reply.size == 12 {
    reply[8..].map(part => "{part}").join(".")
  } else {
    reply[8..].utf8_lossy()
  }
}

// These two ask for each of `names` in turn, and describe the replies.
pub fn over_udp(names: Str, type_code: u8 = ipv4_code, from: Str = "127.1.0.1") -> Text {
  names.words()
    .map(name => {
      [(recipient, reply)] = ask_from([from], query(name, type_code)) else return "nothing"
      expect from.ends_with(recipient)
      described(reply)
    })
    .join(" ")
}

pub fn over_tcp(names: Str, type_code: u8 = ipv4_code) -> Text {
  names.words().map(name => described(send(framed(query(name, type_code)), "tcp")[2..])).join(" ")
}

// Writes any files, sends SIGHUP, and returns the one line that's logged.
pub fn report_of_sighup(files: [(Str, [u8])] = []) -> Text {
  since = checkpoint()
  reload_config(files)
  wait(10ms)
  [line] = since.log_lines() else panic("a reload is reported in one line")
  line
}

pub fn reload_with(contents: Str) { expect report_of_sighup([("zone", contents)]) == reloaded }
