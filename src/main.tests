// These tests run the real main on a simulated network and clock.
import tasks
import server/scenarios {
  wait, checkpoint, move_clock, reload_config, remove_file, send_sigterm, set_disk_fault,
  udp_connect_to, write_bytes, write_file,
}
import ./scenes {
  not_reloaded, reload_with, reloaded, report_of_sighup, ask_from, described, framed, ipv4_code,
  launch, no_such_name_reply, over_tcp, over_udp, query, run_to_exit, send, set_memory, text_code,
  truncated_reply, with_machine, with_server, www_reply,
}

with scenarios

test "a bad zone file stops the server from starting, and its line is named" {
  with_machine("www ipv4 192.0.2.1\nwww mx 1\n", () => {
    result = run_to_exit()
    expect result.exit_code == 2
    expect result.stderr.contains("line 2: the type must be ipv4, ipv6 or text")
    remove_file("zone")
    expect run_to_exit().exit_code == 2
  })
}

test "each option reaches the policy" {
  words = "--limit 100 --window 3s --slip 4 --ipv4-prefix 5 --ipv6-prefix 6 --table-size 7"
    + " --budget 8 --budget-networks 9 --budget-for ::/0=10"
  expect cli.parse<LimitOptions>("resolver", words.words().list()).policy() == Policy {
    prefixes: Prefixes { ipv4: 5, ipv6: 6 },
    rule: Rule { limit: WindowLimit { n: 100, per: 3s, exact: 4096 }, slip_ratio: 4 },
    max_entries: 7,
    budgets: Budgets(8, [RangeBudget.read("::/0=10") else panic("it's valid")]),
    max_networks: 9,
  }
}

test "the defaults are those in README.md" {
  expect cli.parse<LimitOptions>("resolver", []).policy() == Policy {
    prefixes: Prefixes { ipv4: 24, ipv6: 56 },
    rule: Rule { limit: WindowLimit { n: 5, per: 1s, exact: 4096 }, slip_ratio: 2 },
    max_entries: 100_000,
    budgets: Budgets(),
    max_networks: 10_000,
  }
}

test "an option that's out of range is refused" {
  with_machine(() => {
    expect run_to_exit(port: 0).exit_code == 2
    for option in [
      "limit 0", "window 0s", "slip -1", "ipv4-prefix 33", "ipv6-prefix 129", "table-size 0",
      "budget -1", "budget 2147483648", "budget none", "budget-networks 0",
    ] {
      result = run_to_exit("--{option}")
      expect result.exit_code == 2 and result.stderr.contains(option.cut(' ').0)
    }
  })
}

// At the largest limit, the simulated machine has room for little over 20000 counts.
test "the server runs with the smallest and the largest of every option" {
  options = each(
    "--limit 1 --window 1us --slip 0 --ipv4-prefix 0 --ipv6-prefix 0 --table-size 1",
    "--window 1us --budget 3 --budget-networks 1",
    "--window 8784h --budget 2147483647",
    "--budget-networks {Int.max_value()} --budget-for 0.0.0.0/0=none",
    "--limit 2147483647 --window 8784h --slip {Int.max_value()} --ipv4-prefix 32"
      + " --ipv6-prefix 128 --table-size 20000",
  )
  with_server(options, () => {
    for _ in 0..2 { expect send(query("www")) == www_reply }
  })
}

test "SIGTERM stops the server at once, even with an idle stream" {
  with_server("", () => {
    expect send(framed(query("www")), "tcp") == framed(www_reply)
    since = checkpoint()
    send_sigterm()
    expect since.exit_codes() == [0] and checkpoint().at - since.at < 1000
  })
}

test "the server exits with 1 if it can't listen for either protocol" {
  with_machine(() => {
    if each(true, false) {
      Udp.listen.answer_next(:failed(:in_use))
    } else {
      Net.listen.answer_next(:failed(:in_use))
    }

    expect run_to_exit().exit_code == 1
  })
}

test "the server exits with 1 if its UDP socket fails, and doesn't go on with only the stream" {
  with_server("", () => {
    since = checkpoint()
    Udp.receive.answer_next(:closed)
    _ = ask_from(["192.0.2.1"])  // The server is already waiting, so it's the next call that fails.
    expect since.exit_codes() == [1]
  })
}

test "a range that's malformed, repeated or longer than its prefix is refused" {
  with_machine(() => {
    for (values, reason) in [
      ("127.8.0.0/16", "RANGE=BYTES"),
      ("127.8.7.1/24=1", "no bit set past"),
      ("127.8.7.0/25=1", "longer than"),
      ("2001:db8::/64=1", "longer than"),
      ("2001:db8::/57=none", "longer than"),
      ("127.8.7.1=1", "longer than"),
      ("127.8.0.0/16=1 127.8.0.0/16=1", "given twice"),
      ("2001:db8::/48=1 ::/0=1 2001:DB8:0::/48=none", "given twice"),
    ] {
      options = values.words().map(value => "--budget-for {value}").join(" ")
      result = run_to_exit(options)
      expect result.exit_code == 2 and Udp.listen never called
      expect result.stderr.contains("--budget-for") and result.stderr.contains(reason)
    }
  })
}

test "a range may be as long as its family's prefix, or hold the whole family" {
  options = each(
    "--budget-for 127.8.7.0/25=1 --ipv4-prefix 25",
    "--budget-for 127.8.7.1=1 --ipv4-prefix 32",
    "--budget-for 2001:db8::/56=1",
    "--budget-for 2001:db8::/48=1 --budget-for 0.0.0.0/0=none",
  )
  with_server(options, () => expect over_udp("www") == "192.0.2.1")
}

const small_zone = "www.example ipv4 192.0.2.123\nmail.example ipv4 192.0.2.25\n"
const no_ending = "the line has no ending"

// Tries a file both ways, while a server has the small zone.
fn expect_bad_file(contents: [u8], phrases: [Text]) {
  report = report_of_sighup([("zone", contents)])
  expect report.starts_with(not_reloaded) and phrases.all(phrase => report.contains(phrase))
  expect over_tcp("www.example mail.example") == "192.0.2.123 192.0.2.25"

  server = launch(port: 7000)
  wait(100ms)
  expect server.exit_code() == 2 and server.stdout().is_empty()
  expect phrases.all(phrase => server.stderr().contains(phrase))
}

fn expect_bad_line(contents: [u8], line_number: Int, reason: Str) {
  expect_bad_file(contents, ["line {line_number}: ", "{reason}"])
}

test "a file that's cut short is refused, unless that's exactly between two lines" {
  with_server("", small_zone, () => {
    for size in 1..small_zone.size {
      if size == 29 { continue }
      expect_bad_line(small_zone[..size], if size < 29 { 1 } else { 2 }, no_ending)
    }

    for last_line in ["# end", "  "] { expect_bad_line(small_zone + last_line, 3, no_ending) }

    reload_with(small_zone[..29])
    expect over_tcp("www.example mail.example") == "192.0.2.123 no-such-name"
  })
}

// Only `address` gives www.example an address.
table GoodLine | written: Str {
  address      | "www.example ipv4 192.0.2.123"
  text         | "a text é é"
  comment      | "# é"
  spaces       | " \t"
  blank        | ""
}

data WrittenLine { line: GoodLine, ends_with_cr_lf: Bool }
type FewLines = List<WrittenLine> where 1 <= it.size <= 4
data GoodFile { has_byte_order_mark: Bool, lines: FewLines }

fn GoodFile.first_lines(self, count: Int) -> List<u8> {
  lines = @lines[..count].map(each => {
    "{each.line.written}{if each.ends_with_cr_lf { "\r\n" } else { "\n" }}"
  })

  concat([if @has_byte_order_mark { "\u{feff}" } else { "" }, lines.join("")])
}

// Tries a file both ways, and then puts the small zone back.
fn expect_good_file(contents: [u8], address_count: Int) {
  expect report_of_sighup([("zone", contents)]) == reloaded
  reply = send(framed(query("www.example")), "tcp")[2..]
  expect reply[6..] == concat([[0, 4, 192, 0, 2, 123]]).repeat(address_count)

  server = launch(port: 7000)
  wait(100ms)
  expect server.stdout().starts_with("listening on")
  server.signal(:kill)  // In a scene, its clean shutdown would close both servers' idle streams.
  reload_with(small_zone)
}

test "wherever a file is cut, it's served only if all of its lines are whole" (file: GoodFile) {
  with_server("", small_zone, () => {
    var size = 1
    for count in 1..=file.lines.size {
      whole = file.first_lines(count)
      for cut in size..whole.size { expect_bad_line(whole[..cut], count, no_ending) }
      expect_good_file(whole, file.lines[..count].count(each => each.line is :address))
      size = whole.size + 1
    }
  })
}

const stray_cr = "a CR is allowed only right before a line feed"

test "a CR that isn't right before a line feed makes its line bad, even a comment or a text" {
  with_server("", small_zone, () => {
    expect_bad_line("# zone\rwww.example ipv4 192.0.2.1\r", 1, stray_cr)
    expect_bad_line("a.example text hello\rwww.example ipv4 192.0.2.1\n", 1, stray_cr)
    expect_bad_line(small_zone + "# note\rb.example ipv4 192.0.2.2\n", 3, stray_cr)
    reload_with("a.example text hello\r\n")
    expect over_tcp("a.example", text_code) == "hello"
  })
}

test "wherever a CR is put, the file is served only if a line feed is next" (file: GoodFile) {
  whole = file.first_lines(file.lines.size)
  address_count = file.lines.count(each => each.line is :address)
  with_server("", small_zone, () => {
    for at in 0..=whole.size {
      (before, after) = (whole[..at], whole[at..])
      contents = concat([before, "\r", after])
      if after.starts_with("\n") and not before.ends_with("\r") {
        expect_good_file(contents, address_count)
      } else {
        expect_bad_line(contents, 1 + before.count(byte => byte == '\n'), stray_cr)
      }
    }
  })
}

test "a file of 0 bytes is refused" {
  with_server("", small_zone, () => expect_bad_file("", ["the file is empty"]))
}
