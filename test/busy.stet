// Keeps the built server's core busy, and checks that a newcomer still gets its answer on a stream.
// Work takes no time on the simulated network, so only a real server can show this.
import net
import tasks
import ./harness { Server, Setup, ask_over_tcp, framed, query, text_reply }

const client_count = 200
const largest_text = "t".repeat(4088)

// What the other clients do all the while.
type Load = small_answers | large_answers | datagrams

// Sends a batch of queries, reads their answers, and repeats until the task is canceled.
fn keep_asking(name: Str, text: Str, batch_size: Int) {
  connection = harness.connect()
  batch = framed(query(name)).repeat(batch_size)
  loop {
    connection.add(batch)
    harness.read_replies(connection, text, batch_size)
  }
}

// Sends from the newcomers' own address, until the task is canceled.
fn keep_flooding() {
  socket = net.listen_udp("127.0.0.1", 0)
  port = harness.port()
  packet = query("big")
  while tasks.sleep(1ms) is :woke {
    for _ in 0..50 { _ = Udp.send(socket, "127.0.0.1", port, packet) }
  }
}

fn keep_busy(loads: [Load]) {
  tasks.each_index(client_count, index => {
    match loads[index % loads.size] {
      :small_answers => keep_asking("www", "hi", 5000)
      :large_answers => keep_asking("big", largest_text, 50)
      :datagrams => keep_flooding()
    }
  }) catch e {
    if not tasks.is_canceled() { panic("a busy client failed: {e}") }
  }
}

fn check_newcomers() {
  for _ in 0..5 {
    _ = tasks.sleep(300ms)
    ask_over_tcp("big", text_reply(largest_text))
  }
}

fn main() {
  var mixes: List<List<Load>> = Load.all.map(load => [load])
  mixes.push(copy Load.all)
  for loads in mixes {
    Log.line("trying {loads}")
    server = Server(Setup { zone: "www text hi\nbig text {largest_text}\n" })
    tasks.cancel_when(() => check_newcomers(), () => keep_busy(loads))
    server.stop()
  }
}
