// Gives the built server a zone that isn't in a plain file.
import ./harness { Server, Setup, check, connect, small_reply, small_zone, www_over_tcp }

fn check_pipe() {
  server = Server(Setup { zone: small_zone(1), is_piped: true })
  check(www_over_tcp(connect()) == small_reply(1), "a zone from a pipe is served")
  server.stop()
}

fn main() { check_pipe() }
