// Changes the zone file while the built server is in the middle of reloading it.
import file_details
import io
import ./harness {
  Client, Server, check, connect, large_reply, large_zone, reloading, small_reply, small_zone,
  www_over_tcp, www_over_udp,
}

// The file is cut short, or added to. Either way, what was read of it would pass for a zone.
fn check_change_of_size() {
  var server = Server(reloading(small_zone(1)))
  text = large_zone(2)
  for size in [small_zone(2).size, text.size] {
    io.save("zone", text, durable: false)
    file = io.open_to_write("zone", durable: false)
    server.begin_reload()
    file.resize(size)
    file.add("late.example text hi\n")
    report = server.next_report()
    check(report.contains("the reload failed"), "a file that's being written is refused: {report}")
    check(www_over_udp(Client("127.1.0.1")) == small_reply(1), "the old zone stays")
  }

  server.stop()
}

fn overwrite_keeping_time(zone: Str) {
  file = io.open_to_write("zone", durable: false)
  modified = file.stat().modified
  file.write_at(0, zone)
  file_details.set_metadata(file, modified: modified)
}

fn check_write_keeping_size_and_time() {
  second = large_zone(2)
  var server = Server(reloading(large_zone(1)))
  server.begin_reload()
  overwrite_keeping_time(second)
  _ = server.next_report()
  check([large_reply(1), large_reply(2)].has(www_over_tcp(connect())), "an answer is from one zone")
  server.send_sighup()
  check(server.next_report() == harness.reloaded, "the file is taken once it's left alone")
  check(www_over_tcp(connect()) == large_reply(2), "the new zone is served")
  server.stop()
}

fn check_rename() {
  var server = Server(reloading(small_zone(1)))
  io.save("zone", large_zone(1), durable: false)
  io.save("next", large_zone(2), durable: false)
  server.begin_reload()
  io.rename("next", "zone", durable: false)
  check(server.next_report() == harness.reloaded, "a rename isn't a failure")
  check(www_over_tcp(connect()) == large_reply(1), "the file that was opened is served")
  server.stop()
}

fn main() {
  check_change_of_size()
  check_write_keeping_size_and_time()
  check_rename()
}
