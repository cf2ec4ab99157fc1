// Answers queries that arrive over UDP.
import net
import ./wire
import ./zone { Zone }

// Returns when the task is canceled or the socket fails.
pub fn serve(socket: net.Socket, zone: Zone) {
  var packet = List<u8>()
  loop {
    packet.clear()
    match Udp.receive(socket, edit packet, wire.max_query_size) {
      :ok(_, sender) => {
        query = wire.parse_query(packet) else continue

        // A forged sender may be unreachable, so a reply that can't be sent is just lost.
        _ = Udp.reply(socket, sender, wire.reply(query.id, zone.answer(query)))
      }
      :refused | :timed_out => {}
      :closed | :canceled | :malformed => return
    }
  }
}
