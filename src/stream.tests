// These tests run the real handler and options on a simulated network, but with only a few slots.
import fake_net
import server/scenarios { wait, write_bytes }

with scenarios

const slot_count = 4
const largest_text = "t".repeat(4088)
const framed_query = concat([[0, 9, 'Q', 0, 0, 0, 7, 3], "big"])
const framed_reply = concat([[16, 0, 'R', 0, 0, 0, 7, 0, 15, 248], largest_text])

fn serve_few() -> u8 {
  records = zone.parse("big text {largest_text}") catch _ { return 2 }
  has_listened = listener.serve(
    "127.0.0.1",
    8090,
    listener.Options { ..options, max_connections: slot_count },
    _ => {},
    connection => handle_connection(edit connection, records),
    send_no_goodbye,
  )
  if has_listened { 0 } else { 1 }
}

fn is_answered(client: Str) -> Bool {
  write_bytes(client, framed_query, 100ms).bytes() == framed_reply
}

// Sends more queries than there's room for the answers to, and reads none of those.
fn ask_without_reading() -> net.Conn {
  connection = net.connect("127.0.0.1", 8090)
  connection.add(framed_query.repeat(100))
  connection
}

test "clients that send nothing, or half a query, give their slots to a newcomer" {
  scenarios.run(serve_few, () => {
    sent = framed_query[..each(0, 5)]
    for i in 0..slot_count {
      expect write_bytes("holder-{i}", sent, 1ms).bytes().is_empty()
    }

    wait(6s)
    expect is_answered("newcomer")
  })
}

test "clients that are idle after an answer give their slots to a newcomer" {
  scenarios.run(serve_few, () => {
    for i in 0..slot_count { expect is_answered("holder-{i}") }
    expect not is_answered("too-early")
    wait(6s)
    expect is_answered("newcomer")
  })
}

test "clients that never read lose their slots" {
  scenarios.run(serve_few, () => {
    holders = List.filled_by(slot_count, _ => ask_without_reading())
    wait(9s)
    expect not is_answered("too-early")
    wait(2s)
    expect is_answered("newcomer")
    expect holders.size == slot_count  // They're open until here.
  })
}

test "clients that keep asking keep their slots" {
  scenarios.run(serve_few, () => {
    for round in 0..10 {
      for i in 0..slot_count { expect is_answered("holder-{i}") }
      expect not is_answered("newcomer-{round}")
      wait(4s)
    }
  })
}

fn connect_from(address: Str) -> net.Conn {
  fake_net.at(address)
  net.connect("127.0.0.1", 8090)
}

fn gets_answer(connection: net.Conn) -> Bool {
  _ = Net.write(connection, framed_query)
  var received = List<u8>()
  while received.size < framed_reply.size {
    received.extend((connection.next() catch _ { none }) else break)
  }

  received == framed_reply
}

// Returns the connection if the server answers on it.
fn get_slot_from(address: Str) -> net.Conn? {
  connection = connect_from(address)
  if gets_answer(connection) { connection } else { none }
}

test "one private address can take every slot, but one Internet address can't" {
  (address, expected) = each(("10.0.0.1", slot_count), ("8.8.8.8", slot_count - 1))
  scenarios.run(serve_few, () => {
    holders = List.filled_by(slot_count, _ => get_slot_from(address))
    expect holders.count(holder => holder is not none) == expected
    expect (get_slot_from("9.9.9.9") is not none) == (expected < slot_count)
    expect holders.size == slot_count  // They're open until here.
  })
}

test "with slots to spare, a connection is closed only after 30 s of silence" {
  scenarios.run(serve_few, () => {
    expect is_answered("quiet")
    wait(29s)
    expect is_answered("quiet")
    expect write_bytes("quiet", [], 31s).is_closed()
  })
}

// Each row has two addresses of one network, and one of the next.
table Neighborhood | first: Str     | second: Str         | stranger: Str {
  loopback         | "127.66.0.1"   | "127.66.0.255"      | "127.66.1.0"
  private          | "10.0.0.1"     | "10.0.0.2"          | "10.0.1.1"
  internet         | "8.8.8.8"      | "8.8.8.9"           | "8.8.9.8"
  internet_v6      | "2606:4700::1" | "2606:4700:0:ff::1" | "2606:4700:0:100::1"
}

// What a client sends as it connects. It never reads, and it closes only if a step says so.
table Opening  | bytes: List<u8> {
  nothing      | []
  half_a_query | copy framed_query[..5]
  one_query    | framed_query
  many_queries | framed_query.repeat(100)
  garbage      | [0, 0]
  web_request  | copy "GET / HTTP/1.1\r\nHost: a\r\n\r\n".bytes
}

type Tenths = Int where 0 <= it <= 60
type Move = connect(Opening, is_second: Bool) | send_on_all | close_oldest | pause(Tenths)

test "whatever one network does, the next can have the other half of the slots" (
  neighborhood: Neighborhood,
  moves: List<Move>,
) {
  scenarios.run(serve_few, () => {
    var opened = List<net.Conn>()
    for move in moves {
      match move {
        :connect(opening, is_second) => {
          connection =
            connect_from(if is_second { neighborhood.second } else { neighborhood.first })
          _ = Net.write_some(connection, opening.bytes)
          opened.push(connection)
        }
        :send_on_all => for connection in opened { _ = Net.write_some(connection, framed_query) }
        :close_oldest => if not opened.is_empty() { Net.close(opened.remove(0)) }
        :pause(tenths) => wait(100ms * tenths)
      }

      wait(10ms)
      strangers = List.filled_by(slot_count / 2, _ => get_slot_from(neighborhood.stranger))
      expect strangers.all(stranger => stranger is not none)
    }
  })
}
