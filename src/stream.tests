// Scenes of TCP: first its messages, and then who gets a slot.
import fake_net
import server/scenarios { wait, write_bytes }
import ./scenes { framed, no_such_name_reply, query, send, truncated_reply, with_server, www_reply }
import ./zone_file

with scenarios

test "a stream is neither limited nor counted" {
  with_server("--limit 1 --window 1m", () => {
    expect send(framed(query("www")), "tcp") == framed(www_reply)
    expect send(query("www")) == www_reply
    expect send(query("www")).is_empty()
    expect send(query("www")) == truncated_reply
    expect send(framed(query("www")), "tcp") == framed(www_reply)
  })
}

test "a stream's queries are answered in order, however they're split" {
  with_server("", () => {
    both = framed(query("www")) + framed(query("a".repeat(255)))
    expect send(both[..1], "tcp").is_empty()
    expect send(both[1..5], "tcp").is_empty()
    expect send(both[5..], "tcp") == framed(www_reply) + framed(no_such_name_reply)
  })
}

test "anything but a query closes a stream, after the answers that came before it" {
  with_server("", () => {
    garbage: List<u8> = each([0, 0], [1, 6], framed(www_reply))
    reply = write_bytes("tcp", framed(query("www")) + garbage, 1s)
    expect reply.bytes() == framed(www_reply) and reply.is_closed()
  })
}

test "a stream that stalls holds up nobody else, and is closed" {
  with_server("", () => {
    expect send([0], "stalled").is_empty()
    expect send(query("www")) == www_reply
    expect send(framed(query("www")), "tcp") == framed(www_reply)
    expect write_bytes("stalled", [], 11s).is_closed()
  })
}

// The rest run the real handler and options, but with only a few slots.
const slot_count = 4
const share = 2
const largest_text = "t".repeat(4088)
const framed_query = concat([[0, 9, 'Q', 0, 0, 0, 7, 3], "big"])
const framed_reply = concat([[16, 0, 'R', 0, 0, 0, 7, 0, 15, 248], largest_text])

// Each row has two addresses of one network, and one of the next.
table Neighborhood | first: Str     | second: Str         | stranger: Str {
  loopback         | "127.66.0.1"   | "127.66.0.255"      | "127.66.1.0"
  private          | "10.0.0.1"     | "10.0.0.2"          | "10.0.1.1"
  internet         | "8.8.8.8"      | "8.8.8.9"           | "8.8.9.8"
  internet_v6      | "2606:4700::1" | "2606:4700:0:ff::1" | "2606:4700:0:100::1"
}

// On the simulated network every stream's address is 127.0.0.1, but its key shows where it's from.
fn network_of(socket: net.ConnId) -> Addr {
  key = Net.peer_key(socket) else panic("a simulated client has a key")
  client = Neighborhood.all
    .flat_map(row => [row.first, row.second, row.stranger].filter_map(text => addr.parse(text)))
    .first_where(address => net.PeerKey.of(address, 0, false).subnet == key.subnet)
  Prefixes { ipv4: 24, ipv6: 56 }.network_of(client else Addr.v4(0))
}

fn serve_few() -> u8 {
  records = zone_file.parse("big text {largest_text}\n") catch _ { return 2 }
  few = listener.Options { ..options, max_connections: slot_count }
  with Served = served.CurrentZone(records), Slots = Shares(few.effective_max_connections()) {
    has_listened = listener.serve(
      "127.0.0.1",
      8090,
      few,
      _ => {},
      connection => serve_client(edit connection, network_of(connection.socket)),
      send_no_goodbye,
    )
    if has_listened { 0 } else { 1 }
  }
}

fn connect_from(address: Str) -> net.Conn {
  fake_net.at(address)
  net.connect("127.0.0.1", 8090)
}

fn gets_answer(connection: net.Conn) -> Bool {
  _ = Net.write(connection, framed_query)
  var received = List<u8>()
  while received.size < framed_reply.size {
    received.extend((connection.next() catch _ { none }) else break)
  }

  received == framed_reply
}

// Returns the connection if the server answers on it.
fn get_slot_from(address: Str) -> net.Conn? {
  connection = connect_from(address)
  if gets_answer(connection) { connection } else { none }
}

// Two networks hold the slots between them, and a newcomer is of a third.
fn holder_address(index: Int) -> Str {
  if index % 2 == 0 { "10.0.0.1" } else { "10.0.1.1" }
}

fn take_every_slot() -> List<net.Conn> {
  List.filled_by(slot_count, i => get_slot_from(holder_address(i)) else panic("a slot is free"))
}

fn is_answered(client: Str) -> Bool {
  write_bytes(client, framed_query, 100ms).bytes() == framed_reply
}

// Sends more queries than there's room for the answers to, and reads none of those.
fn ask_without_reading(address: Str) -> net.Conn {
  connection = connect_from(address)
  connection.add(framed_query.repeat(100))
  connection
}

test "clients that send nothing, or half a query, give their slots to a newcomer" {
  scenarios.run(serve_few, () => {
    sent = framed_query[..each(0, 5)]
    holders = List.filled_by(slot_count, i => connect_from(holder_address(i)))
    for holder in holders { holder.add(sent) }
    wait(6s)
    expect holders.all(holder => Net.peek(holder) is :quiet)
    expect is_answered("newcomer")
  })
}

test "clients that are idle after an answer give their slots to a newcomer" {
  scenarios.run(serve_few, () => {
    holders = take_every_slot()
    expect not is_answered("too-early")
    wait(6s)
    expect is_answered("newcomer")
    expect holders.size == slot_count  // They're open until here.
  })
}

test "clients that never read lose their slots" {
  scenarios.run(serve_few, () => {
    holders = List.filled_by(slot_count, i => ask_without_reading(holder_address(i)))
    wait(9s)
    expect not is_answered("too-early")
    wait(2s)
    expect is_answered("newcomer")
    expect holders.size == slot_count  // They're open until here.
  })
}

test "clients that keep asking keep their slots" {
  scenarios.run(serve_few, () => {
    holders = take_every_slot()
    for round in 0..10 {
      expect holders.all(gets_answer)
      expect not is_answered("newcomer-{round}")
      wait(4s)
    }
  })
}

test "with slots to spare, a connection is closed only after 30 s of silence" {
  scenarios.run(serve_few, () => {
    expect is_answered("quiet")
    wait(29s)
    expect is_answered("quiet")
    expect write_bytes("quiet", [], 31s).is_closed()
  })
}

fn take_share(address: Str) -> List<net.Conn> {
  List.filled_by(share, _ => get_slot_from(address) else panic("{address} gets its share"))
}

test "a network gets half of the slots, whatever kind of address it has" {
  neighborhood = each(Neighborhood.all)
  scenarios.run(serve_few, () => {
    holders = take_share(neighborhood.first)
    expect get_slot_from(neighborhood.first) is none and get_slot_from(neighborhood.second) is none
    strangers = take_share(neighborhood.stranger)
    expect holders.all(gets_answer) and strangers.all(gets_answer)
  })
}

test "clients that connect at once get no more than their network's share" {
  scenarios.run(serve_few, () => {
    clients = simulate(only: [], () => tasks.map_index(6, _ => get_slot_from("10.0.0.1")))
    expect clients.count(client => client is not none) == share
  })
}

test "connections that keep asking keep their network's share, for as long as they like" {
  scenarios.run(serve_few, () => {
    holders = take_share("10.0.0.1")
    for _ in 0..100 {
      wait(4s)
      expect get_slot_from("10.0.0.2") is none
      expect holders.all(gets_answer)
    }
  })
}

test "the connection that's been silent longest makes way for a neighbor, however full the rest is" {
  neighborhood = each(Neighborhood.all)
  other_count = each(0..=share)
  scenarios.run(serve_few, () => {
    holders = take_share(neighborhood.first)
    wait(1s)
    expect gets_answer(holders[0])
    others = List.filled_by(other_count, _ => connect_from(neighborhood.stranger))
    wait(3s)
    expect others.all(gets_answer) and get_slot_from(neighborhood.second) is none
    wait(3s)
    newcomer = get_slot_from(neighborhood.second)
    expect newcomer is not none and gets_answer(holders[0]) and not gets_answer(holders[1])
    expect others.all(gets_answer)
  })
}

test "connections that have stopped asking or reading make way for a neighbor in about 10 s" {
  opening = each(Opening.all)
  scenarios.run(serve_few, () => {
    holders = List.filled_by(share, _ => connect_from("10.0.0.1"))
    for holder in holders { holder.add(opening.bytes) }
    wait(10_500ms)
    expect take_share("10.0.0.2").size == share and holders.size == share
  })
}

test "a client that's still reading its answers doesn't make way" {
  scenarios.run(serve_few, () => {
    // Its last query is cut short, so the server holds back its replies until it has to wait.
    (query_count, extra) = each((100, 0), (30, 0), (30, 5))
    holders = List.filled_by(share, _ => connect_from("10.0.0.1"))
    for holder in holders {
      holder.add(framed_query.repeat(query_count) + framed_query[..extra])
    }

    wait(7s)
    expect get_slot_from("10.0.0.2") is none
    for holder in holders {
      var unread = framed_reply.size * query_count
      while unread > 0 {
        unread -= (holder.next() else panic("a reader is cut off")).size
      }
    }
  })
}

type Ending = closed | reset | garbage | web_request | timeout

test "a connection that ends, for whatever reason, no longer counts" {
  ending = each(Ending.all)
  scenarios.run(serve_few, () => {
    kept = connect_from("10.0.0.1")
    for _ in 0..3 {
      ended = connect_from("10.0.0.1")
      expect gets_answer(kept) and get_slot_from("10.0.0.2") is none
      match ending {
        :closed => Net.close(ended)
        :reset => net.reset(ended)
        :garbage => ended.add(Opening.garbage.bytes)
        :web_request => ended.add(Opening.web_request.bytes)
        :timeout => for _ in 0..31 {
          wait(1s)
          expect gets_answer(kept)
        }
      }

      wait(10ms)
      expect get_slot_from("10.0.0.2") is not none
      wait(10ms)
    }
  })
}

// What a client sends as it connects. It never reads, and it closes only if a step says so.
table Opening  | bytes: List<u8> {
  nothing      | []
  half_a_query | copy framed_query[..5]
  one_query    | framed_query
  many_queries | framed_query.repeat(100)
  garbage      | [0, 0]
  web_request  | copy "GET / HTTP/1.1\r\nHost: a\r\n\r\n".bytes
}

type Tenths = Int where 0 <= it <= 60
type Move = connect(Opening, is_second: Bool) | send_on_all | close_oldest | pause(Tenths)

test "whatever one network does, the next can have the other half of the slots" (
  neighborhood: Neighborhood,
  moves: List<Move>,
) {
  scenarios.run(serve_few, () => {
    var opened = List<net.Conn>()
    for move in moves {
      match move {
        :connect(opening, is_second) => {
          connection =
            connect_from(if is_second { neighborhood.second } else { neighborhood.first })
          _ = Net.write_some(connection, opening.bytes)
          opened.push(connection)
        }
        :send_on_all => for connection in opened { _ = Net.write_some(connection, framed_query) }
        :close_oldest => if not opened.is_empty() { Net.close(opened.remove(0)) }
        :pause(tenths) => wait(100ms * tenths)
      }

      wait(10ms)
      strangers = List.filled_by(share, _ => get_slot_from(neighborhood.stranger))
      expect strangers.all(stranger => stranger is not none)
    }
  })
}
