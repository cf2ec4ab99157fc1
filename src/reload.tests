// Scenes of SIGHUP. Those that try a file both at the start and by a reload are in zone_file.tests.
import server/scenarios {
  HostProcess, checkpoint, reload_config, remove_file, send_sigterm, set_disk_fault, wait,
  write_file,
}
import ./scenes {
  described, framed, launch, not_reloaded, over_tcp, over_udp, query, reload_with, reloaded,
  report_of_sighup, send, text_code, with_machine, with_server,
}

with scenarios

// In both zones, long has an excess of 98.
const first_zone =
  "www ipv4 192.0.2.1\nsame ipv4 192.0.2.5\nold ipv4 192.0.2.9\nlong text {"x".repeat(100)}\n"

const second_zone =
  "www ipv4 192.0.2.2\nsame ipv4 192.0.2.5\nnew ipv4 192.0.2.7\nlong text {"y".repeat(100)}\n"

// Just enough for the first zone and a table of 1000 counts.
fn tight_memory() -> Int {
  records = zone_file.parse(first_zone) catch _ { panic("a test's zone is valid") }
  2 * (1_048_576 + footprint.zone_bytes(records) + 1000 * 624)
}

fn expect_refusal(report: Str, reason: Str) {
  expect report.starts_with(not_reloaded) and report.contains(reason)
  expect over_tcp("www old new") == "192.0.2.1 192.0.2.9 no-such-name"
}

// Returns a server that's had SIGHUP, and is stuck in reading its zone until the disk is mended.
fn signal_during_start() -> HostProcess {
  set_disk_fault(:stalled("zone"))
  server = launch()
  wait(1s)
  for _ in 0..each(1, 3) { server.signal(:hup) }
  wait(1m)
  expect server.exit_code() is none and server.stdout().is_empty()
  server
}

test "the zone file is read again at SIGHUP, and not before" {
  with_server("--window 1m", first_zone, () => {
    write_file("zone", second_zone)
    wait(6s)
    expect over_udp("www") == "192.0.2.1"
    expect report_of_sighup() == reloaded
    expect over_udp("www new old") == "192.0.2.2 192.0.2.7 no-such-name"
    expect over_tcp("www new old") == "192.0.2.2 192.0.2.7 no-such-name"
  })
}

test "a connection stays open through a reload, and then gets the new zone" {
  with_server("--window 1m", first_zone, () => {
    expect over_tcp("www") == "192.0.2.1"
    packet = framed(query("www"))
    expect send(packet[..5], "halfway").is_empty()
    reload_with(second_zone)
    expect over_tcp("www") == "192.0.2.2"
    expect described(send(packet[5..], "halfway")[2..]) == "192.0.2.2"
  })
}

test "counts and refused counts carry on through a reload, and a changed answer has its own" {
  with_server("--window 1m --limit 2 --slip 2", first_zone, () => {
    expect over_udp("same same same www www") == "192.0.2.5 192.0.2.5 nothing 192.0.2.1 192.0.2.1"
    reload_with(second_zone)
    expect over_udp("same www www www") == "truncated 192.0.2.2 192.0.2.2 nothing"
    reload_with(first_zone)
    expect over_udp("www www") == "nothing truncated"
  })
}

test "spending carries on through a reload" {
  with_server("--window 1m --budget 100 --slip 1", first_zone, () => {
    expect over_udp("long", text_code) == "x".repeat(100)
    reload_with(second_zone)
    expect over_udp("long", text_code) == "truncated"
    expect over_udp("long", text_code, "127.2.0.1") == "y".repeat(100)
  })
}

test "a file that can't be taken is reported with the reason, and the old zone stays" {
  with_server("--window 1m", first_zone, () => {
    bad_address = second_zone.replace("192.0.2.7", "nonsense")
    expect_refusal(report_of_sighup([("zone", bad_address)]), "line 3: the value isn't")
    too_large = second_zone + "long text {"y".repeat(4000)}\n"
    expect_refusal(report_of_sighup([("zone", too_large)]), "line 4: the records")
    remove_file("zone")
    expect_refusal(report_of_sighup(), "no such file")
    for _ in 0..2 {
      expect_refusal(report_of_sighup([("zone", "")]), "0 bytes long")
    }

    expect_refusal(report_of_sighup([("zone", [0xff, '\n'])]), "UTF-8")
    expect_refusal(report_of_sighup([("zone", concat([second_zone, "#", [0xff], "\n"]))]), "UTF-8")
    scenarios.main_host().edit_disk(disk => { disk.denied = ["zone"] })
    expect_refusal(report_of_sighup(), "denied")
    scenarios.main_host().edit_disk(disk => { disk.denied = [] })

    reload_with(second_zone)
    expect over_tcp("www") == "192.0.2.2"
    reload_with(each("# nothing\n", "\n"))
    expect over_tcp("www") == "no-such-name"
  })
}

test "a server may start with an empty zone, and get its records by a reload" {
  with_server("", each("# nothing\n", "\n"), () => {
    expect over_udp("www") == "no-such-name"
    reload_with("\u{feff}" + second_zone.replace("\n", "\r\n"))
    expect over_udp("www new") == "192.0.2.2 192.0.2.7"
  })
}

test "queries are answered while a reload waits for the disk, and a signal meanwhile isn't lost" {
  with_machine(first_zone, () => {
    server = launch()
    wait(1s)
    since = checkpoint()
    write_file("zone", second_zone)
    set_disk_fault(:stalled("zone"))
    for _ in 0..3 {
      server.signal(:hup)
      expect over_udp("www") == "192.0.2.1" and over_tcp("www") == "192.0.2.1"
    }

    expect since.log_lines().is_empty()
    set_disk_fault(:ok)
    wait(1s)
    expect since.log_lines() == [reloaded, reloaded]
    expect over_udp("www") == "192.0.2.2" and over_tcp("www") == "192.0.2.2"
  })
}

test "SIGTERM stops the server at once, even while a reload waits for the disk" {
  with_server("--window 1m", first_zone, () => {
    set_disk_fault(:stalled("zone"))
    reload_config([])
    wait(10ms)
    since = checkpoint()
    send_sigterm()
    expect since.exit_codes() == [0] and checkpoint().at - since.at < 1000
  })
}

test "a reload takes a zone that just fits with a full table, and not one with a byte more" {
  with_server("--table-size 1000", first_zone, tight_memory(), () => {
    one_more = second_zone.replace("text y", "text yy")
    expect_refusal(report_of_sighup([("zone", one_more)]), "doesn't fit in memory")
    reload_with(second_zone + "# Comments take no room.\n".repeat(1000))
    expect over_tcp("www") == "192.0.2.2"
  })
}

test "a reload refuses a line that's too long for the memory, and names it" {
  with_server("--table-size 1000", first_zone, tight_memory(), () => {
    expect_refusal(report_of_sighup([("zone", "{second_zone}{"#".repeat(14_000)}\n")]), "line 5")
    reload_with("{second_zone}{"#".repeat(13_000)}\n")
  })
}

test "after a SIGHUP during the start, the server listens and then reloads" {
  with_machine(first_zone, () => {
    server = signal_during_start()
    set_disk_fault(:ok)
    scenarios.wait_for(10s, () => server.stdout().starts_with("listening on"))
    wait(100ms)
    expect server.stderr() == "{reloaded}\n"
    expect over_tcp("www") == "192.0.2.1"
  })
}

test "a SIGHUP doesn't change how a start fails" {
  with_machine("www mx 1\n", () => {
    server = signal_during_start()
    set_disk_fault(:ok)
    expect server.wait_for_exit(1s) == 2 and server.stdout().is_empty()
    expect server.stderr()
      == "resolver: can't load the zone: line 1: the type must be ipv4, ipv6 or text\n"
  })
}

test "SIGTERM ends a server that's starting, even after a SIGHUP" {
  with_machine(first_zone, () => {
    server = signal_during_start()
    server.signal(:term)
    expect server.wait_for_exit(1s) == 143 and server.stdout().is_empty()
  })
}
