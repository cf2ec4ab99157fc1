// Scenes of starting and stopping.
import server/scenarios { checkpoint, send_sigterm, write_file }
import ./scenes {
  ask_from, framed, query, run_to_exit, send, set_memory, with_machine, with_server, www_reply,
}

with scenarios

// Returns the one line that's reported by a server whose table is too large for any machine.
fn only_fault(port: Int) -> Text {
  result = run_to_exit("--table-size 1000000000", port)
  expect result.exit_code == 2
  [line] = result.stderr.lines() else panic("one fault is reported")
  copy line
}

test "a start reports only its first fault: the port, then the zone, and then the memory" {
  with_machine("a.example mx 1\n", () => {
    set_memory(256 << 20)
    expect only_fault(port: 0).contains("--listen can't have port 0")
    expect only_fault(port: 8090).contains("line 1: ")
    write_file("zone", "a.example ipv4 192.0.2.1\n")
    expect only_fault(port: 8090).ends_with("--table-size can be at most 213411")
  })
}

test "SIGTERM stops the server at once, even with an idle stream" {
  with_server("", () => {
    expect send(framed(query("www")), "tcp") == framed(www_reply)
    since = checkpoint()
    send_sigterm()
    expect since.exit_codes() == [0] and checkpoint().at - since.at < 1000
  })
}

test "the server exits with 1 if it can't listen for either protocol" {
  with_machine(() => {
    if each(true, false) {
      Udp.listen.answer_next(:failed(:in_use))
    } else {
      Net.listen.answer_next(:failed(:in_use))
    }

    expect run_to_exit().exit_code == 1
  })
}

test "the server exits with 1 if its UDP socket fails, and doesn't go on with only the stream" {
  with_server("", () => {
    since = checkpoint()
    Udp.receive.answer_next(:closed)
    _ = ask_from(["192.0.2.1"])  // The server is already waiting, so it's the next call that fails.
    expect since.exit_codes() == [1]
  })
}
