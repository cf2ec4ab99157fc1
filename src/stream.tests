// These tests run the real handler and options on a simulated network, but with only a few slots.
import fake_net
import server/scenarios { wait, write_bytes }

with scenarios

const slot_count = 4
const largest_text = "t".repeat(4088)
const framed_query = concat([[0, 9, 'Q', 0, 0, 0, 7, 3], "big"])
const framed_reply = concat([[16, 0, 'R', 0, 0, 0, 7, 0, 15, 248], largest_text])

fn serve_few() -> u8 {
  records = zone.parse("big text {largest_text}") catch _ { return 2 }
  has_listened = listener.serve(
    "127.0.0.1",
    8090,
    listener.Options { ..options, max_connections: slot_count },
    _ => {},
    connection => handle_connection(edit connection, records),
    send_no_goodbye,
  )
  if has_listened { 0 } else { 1 }
}

fn is_answered(client: Str) -> Bool {
  write_bytes(client, framed_query, 100ms).bytes() == framed_reply
}

// Sends more queries than there's room for the answers to, and reads none of those.
fn ask_without_reading() -> net.Conn {
  connection = net.connect("127.0.0.1", 8090)
  connection.add(framed_query.repeat(100))
  connection
}

test "clients that send nothing, or half a query, give their slots to a newcomer" {
  scenarios.run(serve_few, () => {
    sent = framed_query[..each(0, 5)]
    for i in 0..slot_count {
      expect write_bytes("holder-{i}", sent, 1ms).bytes().is_empty()
    }

    wait(6s)
    expect is_answered("newcomer")
  })
}

test "clients that are idle after an answer give their slots to a newcomer" {
  scenarios.run(serve_few, () => {
    for i in 0..slot_count { expect is_answered("holder-{i}") }
    expect not is_answered("too-early")
    wait(6s)
    expect is_answered("newcomer")
  })
}

test "clients that never read lose their slots" {
  scenarios.run(serve_few, () => {
    holders = List.filled_by(slot_count, _ => ask_without_reading())
    wait(9s)
    expect not is_answered("too-early")
    wait(2s)
    expect is_answered("newcomer")
    expect holders.size == slot_count  // They're open until here.
  })
}

test "clients that keep asking keep their slots" {
  scenarios.run(serve_few, () => {
    for round in 0..10 {
      for i in 0..slot_count { expect is_answered("holder-{i}") }
      expect not is_answered("newcomer-{round}")
      wait(4s)
    }
  })
}

// Returns the connection if the server answers on it.
fn get_slot_from(address: Str) -> net.Conn? {
  fake_net.at(address)
  connection = net.connect("127.0.0.1", 8090)
  connection.add(framed_query)
  if (connection.next() catch _ { none }) is none { none } else { connection }
}

test "one private address can take every slot, but one Internet address can't" {
  (address, expected) = each(("10.0.0.1", slot_count), ("8.8.8.8", slot_count - 1))
  scenarios.run(serve_few, () => {
    holders = List.filled_by(slot_count, _ => get_slot_from(address))
    expect holders.count(holder => holder is not none) == expected
    expect (get_slot_from("9.9.9.9") is not none) == (expected < slot_count)
    expect holders.size == slot_count  // They're open until here.
  })
}

test "with slots to spare, a connection is closed only after 30 s of silence" {
  scenarios.run(serve_few, () => {
    expect is_answered("quiet")
    wait(29s)
    expect is_answered("quiet")
    expect write_bytes("quiet", [], 31s).is_closed()
  })
}
