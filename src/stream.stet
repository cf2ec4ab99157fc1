// Answers queries that arrive over TCP, where each message follows its size in two bytes.
//
// A connection shows that the client's address is its own, so these answers aren't limited.
import addr { Addr }
import net
import tasks
import server/listener
import ./network { Prefixes }
import ./served { Served }
import ./shares { Shares }
import ./wire
import ./zone { Zone }

// A connection holds back up to 64 KB of replies, in a buffer that may grow to twice that.
const max_connection_memory = 256 << 10

pub const options = listener.Options {
  files_per_connection: 0,
  memory_per_connection: max_connection_memory,
  idle_timeout: 30s,
  request_read_timeout: 10s,
  // With the defaults for these two, clients that sat idle or never read could hold every slot.
  evict_when_full: :any_idle,
  write_timeout: 10s,
  // A query takes almost no work, so a newcomer needn't wait in line behind busy clients.
  queues_new_callers: false,
  // There's no proxy, but this turns off the listener's own limit on an Internet address or /48.
  // That would turn a newcomer away before a silent neighbor could make way for it.
  behind_proxy: true,
  shutdown_timeout: 4s,
  limits: tasks.Limits { cpu: :per_slice(10s), memory: max_connection_memory },
}

// The listener works out how many slots fit from `memory_per_connection`, but only enforces
// `limits`. So no connection may be allowed more memory than was set aside for it.
claim options.limits.memory <= options.memory_per_connection

pub shared port Slots = Shares { admit, note, forget_closed }

// It's held for as long as a session lasts, however that ends.
unique type Slot { socket: net.ConnId } cleanup Slots.note(socket, :closing)

// Left to the listener, a connection would keep its slot for seconds if its client went on sending.
// Closing alone would show the client a reset if its query had arrived.
fn close_at_once(socket: net.ConnId) {
  Net.shutdown(socket)
  Net.close(socket)
}

// Returns none, and closes the connection, if it would take its network over its share.
fn take_slot(socket: net.ConnId, network: Addr) -> Slot? {
  Slots.forget_closed()
  match Slots.admit(socket, network, Clock.monotonic()) {
    :admitted => {}
    :replaces(other) => close_at_once(other)
    :refused => {
      close_at_once(socket)
      return none
    }
  }

  Slot { socket }
}

fn has_whole_message(buffered: [u8]) -> Bool {
  buffered.be16(0) is some(size) and buffered.size - 2 >= size
}

// Returns none if the next message is too large to be a query, and doesn't wait for its bytes.
fn read_message(edit connection: listener.Connection) -> List<u8>? {
  // It takes one message from the stream, however that was split, and nothing more.
  claim if succeeds {
    taken = connection.consumed[(old connection.consumed).size..]
    taken.be16(0) is some(size) and match result {
      some(message) => message.size == size and taken[2..] == message
      none => size > wire.max_query_size
    }
  }

  size = connection.read_exact(2).be16(0) else panic("two bytes were read")
  if size > wire.max_query_size { return none }
  connection.read_exact(size)
}

// Returns the bytes to send back, or none if the message isn't a query.
fn respond(zone: Zone, message: [u8]) -> List<u8>? {
  // Every query gets its whole answer, after the reply's size and the query's id.
  claim match wire.parse_query(message) {
    some(query) => result is some(sent)
      and sent.size > 7
      and sent.be16(0) is some(size)
      and size == sent.size - 2
      and sent[2] == 'R'
      and sent.be32(3) == query.id
      and sent[7..] == zone.answer(query).bytes
    none => result is none
  }

  claim never panics

  query = try wire.parse_query(message)
  reply = wire.reply(query.id, zone.answer(query))
  concat([u16(reply.size).be_bytes(), reply])
}

// Anything but a query closes the connection, since the client may be speaking another protocol.
fn answer_queries(edit connection: listener.Connection) {
  // Nothing else reads from the stream or writes to it.
  claim never uses network except [
    listener.Connection.read_exact,
    listener.Connection.send,
    listener.Connection.flush,
  ]

  // Each message begins where the one before it ended, so none is skipped.
  claim before read_message(unread) {
    if read_message never called {
      unread.consumed == old connection.consumed
    } else {
      last read_message(left) returned _ and unread.consumed == left.consumed
    }
  }

  // Each message is looked up in one zone, which is the one that's served once it has arrived.
  claim before respond(records, _) {
    last Served.zone returned current
      and identical(records, current.value)
      and after read_message returned _ { Served.zone called }
  }

  // Each message's reply is sent once, before the next is read.
  claim before respond(_, message) {
    last read_message returned some(received) and message == received
  }

  claim before listener.Connection.send(_, sent) {
    last respond returned some(reply)
      and sent == reply
      and after read_message returned _ { respond called }
      and after listener.Connection.send returned _ { read_message called }
  }

  claim before read_message {
    after read_message returned _ { listener.Connection.send returned _ }
  }

  // It stops only at a message that isn't a query, or when the connection fails.
  claim if succeeds {
    last read_message returned none or last respond returned none
  } else {
    listener.Connection.read_exact failed _
      or listener.Connection.send failed _
      or listener.Connection.flush failed _
  }

  loop {
    connection.mark_idle()

    // A client isn't silent while it's still taking its answers, so send those before it's timed.
    must_wait = not has_whole_message(connection.buffered())
    if must_wait {
      connection.flush()
      Slots.note(connection.socket, :waiting(Clock.monotonic()))
    }

    message = read_message(edit connection) else return
    if must_wait { Slots.note(connection.socket, :answering) }

    // The send may wait, so the zone is let go before it.
    reply = respond(Served.zone(), message) else return
    connection.send(reply)
  }
}

fn serve_client(edit connection: listener.Connection, network: Addr) {
  // A connection is read and answered only once it's counted in its network's share.
  claim before answer_queries {
    last Slots.admit(socket, counted, _) returned :admitted | :replaces(_)
      and socket == old connection.socket
      and counted == network
  }

  // Unless it's refused, its queries are answered, beginning with the first.
  claim after Slots.admit returned :admitted | :replaces(_) { answer_queries called }
  claim Slots.admit.calls.size == 1
  claim before answer_queries(unread) { unread.consumed == old connection.consumed }

  // One that's refused or replaced is closed, and no other is.
  claim after Slots.admit(socket, _, _) returned :refused { Net.close(socket) called }
  claim after Slots.admit returned :replaces(other) { Net.close(other) called }
  claim before close_at_once(closed) {
    last Slots.admit(socket, _, _) returned admission
      and (admission == :replaces(closed) or (admission is :refused and closed == socket))
  }

  _slot = take_slot(connection.socket, network) else return
  answer_queries(edit connection)
}

pub fn handle_connection(edit connection: listener.Connection, prefixes: Prefixes) {
  // Only `answer_queries` reads from the stream or writes to it.
  claim never uses network except [
    answer_queries,
    close_at_once,
    listener.Connection.address,
    Net.is_open,
  ]

  // Every client is served, and its network is worked out as it is for a datagram.
  claim serve_client called or last listener.Connection.address returned none
  claim before serve_client(unread, network) {
    unread.consumed == old connection.consumed
      and last listener.Connection.address returned some(client)
      and network == prefixes.network_of(client)
  }

  match connection.address() {
    some(client) => serve_client(edit connection, prefixes.network_of(client))
    none => close_at_once(connection.socket)  // Its client has reset it already.
  }
}

// The protocol has no message for the end of a connection.
pub fn send_no_goodbye(_socket: net.Conn, _reason: listener.EndReason) {}
