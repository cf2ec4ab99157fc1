// Keeps the built server's core busy, and checks that a newcomer still gets its answer on a stream.
// Work takes no time on the simulated network, so only a real server can show this.
import net
import tasks
import ./harness { ask_over_tcp, framed, query, text_reply }

const client_count = 200
const batch_size = 5000

// Sends a batch of queries, reads their answers, and repeats until the task is canceled.
fn keep_asking(port: net.Port) {
  connection = net.connect("127.0.0.1", port)
  batch = framed(query("www")).repeat(batch_size)
  loop {
    connection.add(batch)
    var unread = framed(text_reply("hi")).size * batch_size
    while unread > 0 {
      unread -= (connection.next() else panic("a busy client is cut off")).size
    }
  }
}

fn keep_busy(port: net.Port) {
  tasks.each_index(client_count, _ => keep_asking(port)) catch e {
    if not tasks.is_canceled() { panic("a busy client failed: {e}") }
  }
}

fn check_newcomers(port: net.Port) {
  for _ in 0..5 {
    _ = tasks.sleep(300ms)
    ask_over_tcp(port, "www", text_reply("hi"))
  }
}

fn main() {
  port = harness.free_port()
  harness.with_server("www text hi", ["--listen=127.0.0.1:{port}"], () => {
    tasks.cancel_when(() => check_newcomers(port), () => keep_busy(port))
  })
}
