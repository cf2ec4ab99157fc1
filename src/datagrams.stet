// Answers queries that arrive over UDP, where a sender's address may be forged.
import addr { Addr }
import net
import ./limiter { Limiter }
import ./tally { Verdict }
import ./wire
import ./zone { Zone }

// What a client sees. A reply's sixth byte is its status, and 3 means truncated.
spec fn verdict_seen(reply: List<u8>?) -> Verdict {
  bytes = reply else return :drop
  if bytes.get(5) == 3 { :slip } else { :send }
}

// Returns the datagram to send back, if any.
fn respond(
  edit limiter: Limiter,
  zone: Zone,
  client: Addr,
  packet: [u8],
  now: MonotonicTime,
) -> List<u8>? {
  // A query gets what the limiter's rules say. Anything else gets nothing, and isn't counted.
  claim match wire.parse_query(packet) {
    some(query) =>
      limiter.follows(old limiter, client, zone.answer(query), now, verdict_seen(result))
    none => result is none and identical(limiter, old limiter)
  }

  // A full reply holds the very answer that was counted.
  claim if result is some(reply) and verdict_seen(result) is :send {
    wire.parse_query(packet) is some(query) and reply[5..] == zone.answer(query).bytes
  }

  // A truncated reply ends at its status, so it has no records. It's no larger than the query.
  claim if result is some(reply) and verdict_seen(result) is :slip {
    reply.size == 6 and reply.size <= packet.size
  }

  // No datagram can set two servers answering each other.
  claim if result is some(reply) { wire.parse_query(reply) is none }

  claim never panics except [tally.count_is_full]

  query = try wire.parse_query(packet)
  answer = zone.answer(query)
  match limiter.judge(client, answer, now) {
    :send => wire.reply(query.id, answer)
    :slip => wire.truncated_reply(query.id)
    :drop => none
  }
}

// Returns when the task is canceled or the socket fails.
pub fn serve(socket: net.Socket, zone: Zone, edit limiter: Limiter) {
  // Nothing is sent but what `respond` has just returned.
  claim before Udp.reply(_, _, sent) { last respond returned some(reply) and sent == reply }

  var packet = List<u8>()
  loop {
    packet.clear()
    match Udp.receive(socket, edit packet, wire.max_query_size) {
      :ok(_, sender) => {
        client = sender.endpoint() else continue  // A sender on a Unix socket has no address.
        reply = respond(edit limiter, zone, client.address, packet, Clock.monotonic()) else continue

        // A forged sender may be unreachable, so a reply that can't be sent is just lost.
        _ = Udp.reply(socket, sender, reply)
      }
      :refused | :timed_out => {}
      :closed | :canceled | :malformed => return
    }
  }
}
