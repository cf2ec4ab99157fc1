// Answers queries that arrive over TCP, where each message follows its size in two bytes.
//
// A connection shows that the client's address is its own, so these answers aren't limited.
import net
import tasks
import server/listener
import ./wire
import ./zone { Zone }

pub const options = listener.Options {
  files_per_connection: 0,
  idle_timeout: 30s,
  request_read_timeout: 10s,
  shutdown_timeout: 4s,
  limits: tasks.Limits { cpu: :per_slice(10s), memory: 1 << 20 },
}

// Anything but a query closes the connection, since the client may be speaking another protocol.
pub fn handle_connection(edit connection: listener.Connection, zone: Zone) {
  loop {
    connection.mark_idle()
    size = connection.read_exact(2).be16(0) else panic("two bytes were read")
    if size > wire.max_query_size { return }
    query = wire.parse_query(connection.read_exact(size)) else return
    reply = wire.reply(query.id, zone.answer(query))
    connection.send(concat([u16(reply.size).be_bytes(), reply]))
  }
}

// The protocol has no message for the end of a connection.
pub fn send_no_goodbye(_socket: net.Conn, _reason: listener.EndReason) {}
