// Runs a server that has no memory to spare, and checks that its streams still have theirs.
part of harness

// The last is the largest. Answers of the other sizes make a connection's buffer grow the furthest.
const text_sizes = [900, 1825, 3650, 4088]

// Each client asks for this many bytes, which is more than the system will buffer.
const bytes_per_client = 12_000_000

// As many clients as this would need more than all of the server's memory.
const too_many_clients = 300

pub fn text_of(size: Int) -> Text { "t".repeat(size) }

// Waits before it reads, so that the server has to hold answers back for every client at once.
fn check_late_reader(client: net.Conn, size: Int) {
  query_count = bytes_per_client / size
  client.add(framed(query("n{size}")).repeat(query_count))
  _ = tasks.sleep(1s)
  read_replies(client, text_of(size), query_count)
}

// Every client that the server lets in uses all that it can. The zone has to have `large_texts`.
pub fn check_streams() {
  clients = take_every_slot("n900", text_reply(text_of(900)), too_many_clients)
  check(clients.size >= 10, "the first clients are let in")
  tasks.each_index(clients.size, index => {
    check_late_reader(clients[index], text_sizes[index % text_sizes.size])
  })
}

pub fn large_texts() -> Text {
  text_sizes.map(size => "n{size} text {text_of(size)}\n").join("")
}

pub fn lines(count: Int, line: fn(Int) -> Text) -> Text {
  List.filled_by(count, line).join("\n") + "\n"
}

// Returns a server that has the largest table that fits in `memory`, and that table's size.
pub fn start_with_largest_table(setup: Setup, memory: Setting = "16M") -> (Server, Int) {
  small = Setup { ..setup, memory }
  table_size = offered_size(small)
  (Server(small.with_option("--table-size={table_size}")), table_size)
}
