// Asks the server over UDP and TCP, from any address in 127.0.0.0/8.
part of harness

// A UDP client, and the address that it sends to.
pub type Client { socket: net.Socket, server: net.Host, port: net.Port }

pub fn Client.new(from: net.Host, server: net.Host = "127.0.0.1") -> Client {
  Client { socket: net.listen_udp(from, 0), server, port: port() }
}

pub fn Client.send(self, packet: [u8]) {
  check(Udp.send(@socket, @server, @port, packet) is :sent, "a datagram is sent")
}

pub fn Client.receive(self, wait: Duration = 10s) -> List<u8>? {
  var reply = List<u8>()
  received = tasks.limit_waits(wait, () => Udp.receive(@socket, edit reply, 65_536))
  if received is :ok(_, _) { reply } else { none }
}

pub fn Client.ask(self, name: Str) -> List<u8>? {
  @send(query(name))
  @receive()
}

pub fn connect(server: net.Host = "127.0.0.1") -> net.Conn { net.connect(server, port()) }

pub fn connect_from(address: Str) -> net.Conn {
  :ok(connection) = Sockets.open(:ipv4) else panic("a socket can't be opened")
  check(Sockets.bind(connection, net.any_host(address), 0) is :done, "{address} is this machine's")
  check(Sockets.connect(connection, "127.0.0.1", port()) is :connected, "{address} connects")
  connection
}

// Sends one query on a stream. Returns its reply, or none if the connection ends or falls silent.
pub fn exchange(connection: net.Conn, packet: [u8]) -> List<u8>? {
  connection.add(framed(packet)) catch _ { return none }
  var received = List<u8>()
  while not (received.be16(0) is some(size) and received.size >= 2 + Int(size)) {
    received.extend(try (tasks.limit_waits(10s, () => connection.next()) catch _ { none }))
  }

  check(received == framed(received[2..]), "nothing follows a reply")
  copy received[2..]
}

pub fn is_answered(connection: net.Conn, name: Str, expected: [u8]) -> Bool {
  exchange(connection, query(name)) is some(reply) and reply == expected
}

pub fn ask_over_tcp(name: Str, expected: [u8], server: net.Host = "127.0.0.1") {
  check(is_answered(connect(server), name, expected), "a stream gets the whole answer")
}

// Reads the replies to `count` queries that have been sent, each of which has this text.
pub fn read_replies(connection: net.Conn, text: Str, count: Int) {
  var unread = framed(text_reply(text)).size * count
  while unread > 0 {
    unread -= (connection.next() else panic("a client is cut off")).size
  }

  check(unread == 0, "a client gets only its answers")
}

// Connects from one network after another, and has each client answered, until the server turns one
// away. That has to be before it has `too_many`.
pub fn take_every_slot(name: Str, expected: [u8], too_many: Int) -> List<net.Conn> {
  var holders = List<net.Conn>()
  loop {
    connection = connect_from("127.9.{holders.size % 256}.1")
    if not is_answered(connection, name, expected) { return holders }
    holders.push(connection)
    check(holders.size < too_many, "the slots fill up")
  }
}

// Tries twice a second until a newcomer is answered.
pub fn wait_for_slot(from: Str, name: Str, expected: [u8], timeout: Duration) {
  deadline = Clock.monotonic() + timeout
  while not is_answered(connect_from(from), name, expected) {
    check(Clock.monotonic() < deadline, "{from} gets a slot within {timeout}")
    _ = tasks.sleep(500ms)
  }
}
