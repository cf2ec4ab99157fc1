// Gives the built server a zone that isn't in a plain file.
import ./harness { Server, Setup, check, connect, reloaded, small_reply, small_zone, www_over_tcp }

fn check_pipe() {
  var server = Server(Setup { zone: small_zone(1), source: :pipe, keeps_reports: true })
  check(www_over_tcp(connect()) == small_reply(1), "a zone from a pipe is served")
  server.send_sighup()
  check(server.next_report().contains("the reload failed"), "a reload refuses a pipe")
  check(www_over_tcp(connect()) == small_reply(1), "the old zone stays")
  server.stop()
}

fn check_empty_pipe() {
  said = harness.refusal(Setup { zone: "", source: :pipe })
  check(said.contains("the file is empty"), "an empty pipe is refused like an empty file")
}

fn check_link() {
  var server = Server(Setup { zone: small_zone(1), source: :link, keeps_reports: true })
  check(www_over_tcp(connect()) == small_reply(1), "the start follows a link")
  harness.link_zone_to("second", small_zone(2))
  server.send_sighup()
  check(server.next_report() == reloaded, "a reload follows the new link")
  check(www_over_tcp(connect()) == small_reply(2), "the new link's zone is served")
  server.stop()
}

fn main() {
  check_pipe()
  check_empty_pipe()
  check_link()
}
