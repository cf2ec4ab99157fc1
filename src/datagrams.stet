// Answers queries that arrive over UDP, where a sender's address may be forged.
import addr { Addr }
import net
import ./limiter { Limiter }
import ./wire
import ./zone { Zone }

// Returns the datagram to send back, if any.
fn respond(
  edit limiter: Limiter,
  zone: Zone,
  client: Addr,
  packet: [u8],
  now: MonotonicTime,
) -> List<u8>? {
  query = try wire.parse_query(packet)
  answer = zone.answer(query)
  match limiter.judge(client, answer, now) {
    :send => wire.reply(query.id, answer)
    :slip => wire.reply(query.id, wire.truncated)
    :drop => none
  }
}

// Returns when the task is canceled or the socket fails.
pub fn serve(socket: net.Socket, zone: Zone, edit limiter: Limiter) {
  var packet = List<u8>()
  loop {
    packet.clear()
    match Udp.receive(socket, edit packet, wire.max_query_size) {
      :ok(_, sender) => {
        client = sender.endpoint() else continue  // A sender on a Unix socket has no address.
        reply = respond(edit limiter, zone, client.address, packet, Clock.monotonic()) else continue

        // A forged sender may be unreachable, so a reply that can't be sent is just lost.
        _ = Udp.reply(socket, sender, reply)
      }
      :refused | :timed_out => {}
      :closed | :canceled | :malformed => return
    }
  }
}
