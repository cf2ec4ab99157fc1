// Gives the built server little memory, and has every client that it lets in use all that it can.
// None of them may be cut off for what the others use.
import exec
import net
import tasks
import ./harness { check, framed, query, text_reply }

const largest_text = "t".repeat(4088)

// The answers to this many come to 12 MB, which is more than the system will buffer.
const query_count = 3000

// As many clients as this would need more than all of the server's memory.
const client_count = 300

fn admitted_clients(port: net.Port) -> List<net.Conn> {
  var clients = List<net.Conn>()
  while clients.size < client_count {
    client = net.connect("127.0.0.1", port)
    is_admitted = harness.is_answered(client, "big", text_reply(largest_text)) catch _ { false }
    if not is_admitted { break }
    clients.push(client)
  }

  clients
}

// Waits before it reads, so that the server has to hold answers back for every client at once.
fn check_late_reader(client: net.Conn) {
  client.add(framed(query("big")).repeat(query_count))
  _ = tasks.sleep(1s)
  var unread = framed(text_reply(largest_text)).size * query_count
  while unread > 0 {
    unread -= (client.next() else panic("a client is cut off")).size
  }

  check(unread == 0, "a client gets only its answers")
}

fn main() {
  port = harness.free_port()
  harness.with_server(
    "big text {largest_text}",
    ["--listen=127.0.0.1:{port}"],
    variables: [exec.EnvVar { name: "STET_MEMORY", value: "16M" }],
    () => {
      clients = admitted_clients(port)
      check(clients.size >= 10, "the first clients are let in")
      tasks.each_index(clients.size, index => check_late_reader(clients[index]))
    },
  )
}
