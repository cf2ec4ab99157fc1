// Answers queries that arrive over UDP, where a sender's address may be forged.
import addr { Addr }
import net
import ./count { Verdict }
import ./limiter { Limiter }
import ./served { Served }
import ./spending { Exchange }
import ./wire
import ./zone { Zone }

// What a client sees. A reply's sixth byte is its status, and 3 means truncated.
spec fn verdict_seen(reply: List<u8>?) -> Verdict {
  bytes = reply else return :drop
  if bytes.get(5) == 3 { :slip } else { :send }
}

// Returns the datagram to send back, if any.
fn respond(
  edit limiter: Limiter,
  zone: Zone,
  client: Addr,
  packet: [u8],
  now: MonotonicTime,
) -> List<u8>? {
  // A query gets what the limiter's rules say. Anything else gets nothing, and isn't counted.
  claim match wire.parse_query(packet) {
    some(query) => limiter.follows(
      old limiter,
      client,
      packet.size,
      zone.answer(query),
      now,
      verdict_seen(result),
    )
    none => result is none and identical(limiter, old limiter)
  }

  // The network's spending has the real sizes of the query and of whatever is sent back.
  claim if wire.parse_query(packet) is not none {
    exchange = Exchange { query_size: packet.size, reply_size: result?.size else 0 }
    limiter.has_charged(old limiter, client, exchange, now)
  }

  // A full reply holds the very answer that was counted.
  claim if result is some(reply) and verdict_seen(result) is :send {
    wire.parse_query(packet) is some(query) and reply[5..] == zone.answer(query).bytes
  }

  // A truncated reply ends at its status, so it has no records. It's no larger than the query.
  claim if result is some(reply) and verdict_seen(result) is :slip {
    reply.size == 6 and reply.size <= packet.size
  }

  // Either kind of reply repeats the query's id.
  claim if result is some(reply) { reply[0] == 'R' and reply.be32(1) == packet.be32(1) }

  // No datagram can set two servers answering each other.
  claim if result is some(reply) { wire.parse_query(reply) is none }

  claim never panics except [count.too_many_refusals]

  query = try wire.parse_query(packet)
  answer = zone.answer(query)
  match limiter.judge(client, packet.size, answer, now) {
    :send => wire.reply(query.id, answer)
    :slip => wire.truncated_reply(query.id)
    :drop => none
  }
}

// Returns when the task is canceled or the socket fails. Its claims say that each turn of the loop
// receives one datagram, gives it to `respond`, and sends what that returns.
pub fn serve(socket: net.Socket, edit limiter: Limiter) {
  claim never uses Udp except [Udp.receive, Udp.reply]

  // Any query fits in the buffer, which has nothing left from the one before.
  claim before Udp.receive(_, buffer, max_size) {
    buffer.is_empty() and max_size >= wire.max_query_size
  }

  // A datagram is judged once, by its own bytes and its sender's address.
  claim before respond(_, _, client, packet, _) {
    last Udp.receive(_, received, _) returned :ok(_, sender)
      and packet == received
      and sender.endpoint() is some(endpoint)
      and client == endpoint.address
      and after respond returned _ { Udp.receive called }
  }

  // It's answered from one zone, which is the one that's served once it has arrived.
  claim before respond(_, records, _, _, _) {
    last Served.zone returned current
      and identical(records, current.value)
      and after Udp.receive returned :ok(_, _) { Served.zone called }
  }

  // The time is the clock's, and is read after the datagram has arrived.
  claim before respond(_, _, _, _, now) {
    last Clock.monotonic returned time
      and now == time
      and after Udp.receive returned :ok(_, _) { Clock.monotonic called }
  }

  // Each datagram finds the counts and the spending as the one before left them.
  claim before respond(counts, _, _, _, _) {
    if respond never called {
      identical(counts, old limiter)
    } else {
      last respond(left, _, _, _, _) returned _ and identical(counts, left)
    }
  }

  // Nothing is sent but the reply to the latest datagram. It goes to that one's sender, only once.
  claim before Udp.reply(_, to, sent) {
    last respond returned some(reply)
      and sent == reply
      and last Udp.receive returned :ok(_, sender)
      and to == sender
      and after Udp.receive returned _ { respond called }
      and after Udp.reply returned _ { respond called }
  }

  // No datagram with an address is skipped, and no reply is left unsent.
  claim before Udp.receive {
    after Udp.receive returned :ok(_, sender) { sender.endpoint() is none or respond called }
      and after respond returned some(_) { Udp.reply called }
  }

  // Neither a datagram nor a reply that can't be sent ends the loop.
  claim last Udp.receive returned :closed | :canceled | :malformed
  claim never panics except [count.too_many_refusals]

  var packet = List<u8>()
  loop {
    packet.clear()
    match Udp.receive(socket, edit packet, wire.max_query_size) {
      :ok(_, sender) => {
        client = sender.endpoint() else continue  // A sender on a Unix socket has no address.
        reply = respond(edit limiter, Served.zone(), client.address, packet, Clock.monotonic())
          else continue

        // A forged sender may be unreachable, so a reply that can't be sent is just lost.
        _ = Udp.reply(socket, sender, reply)
      }
      :refused | :timed_out => {}
      :closed | :canceled | :malformed => return
    }
  }
}
