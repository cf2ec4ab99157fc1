// Scenes of which files are served. Most try a file both ways: at the start, and by a reload.
import server/scenarios { remove_file, wait }
import ./scenes {
  framed, launch, not_reloaded, over_tcp, query, reload_with, reloaded, report_of_sighup,
  run_to_exit, send, text_code, with_machine, with_server,
}

with scenarios

const small_zone = "www.example ipv4 192.0.2.123\nmail.example ipv4 192.0.2.25\n"
const no_ending = "the line has no ending"
const stray_cr = "a CR is allowed only right before a line feed"

// Tries a file both ways, while a server has the small zone.
fn expect_bad_file(contents: [u8], phrases: [Text]) {
  report = report_of_sighup([("zone", contents)])
  expect report.starts_with(not_reloaded) and phrases.all(phrase => report.contains(phrase))
  expect over_tcp("www.example mail.example") == "192.0.2.123 192.0.2.25"

  server = launch(port: 7000)
  wait(100ms)
  expect server.exit_code() == 2 and server.stdout().is_empty()
  expect phrases.all(phrase => server.stderr().contains(phrase))
}

fn expect_bad_line(contents: [u8], line_number: Int, reason: Str) {
  expect_bad_file(contents, ["line {line_number}: ", "{reason}"])
}

// Tries a file both ways, and then puts the small zone back.
fn expect_good_file(contents: [u8], address_count: Int) {
  expect report_of_sighup([("zone", contents)]) == reloaded
  reply = send(framed(query("www.example")), "tcp")[2..]
  expect reply[6..] == concat([[0, 4, 192, 0, 2, 123]]).repeat(address_count)

  server = launch(port: 7000)
  wait(100ms)
  expect server.stdout().starts_with("listening on")
  server.signal(:kill)  // In a scene, its clean shutdown would close both servers' idle streams.
  reload_with(small_zone)
}

// Only `address` gives www.example an address.
table GoodLine | written: Str {
  address      | "www.example ipv4 192.0.2.123"
  text         | "a text é é"
  comment      | "# é"
  spaces       | " \t"
  blank        | ""
}

data WrittenLine { line: GoodLine, ends_with_cr_lf: Bool }
type FewLines = List<WrittenLine> where 1 <= it.size <= 4
data GoodFile { has_byte_order_mark: Bool, lines: FewLines }

fn GoodFile.first_lines(self, count: Int) -> List<u8> {
  lines = @lines[..count].map(each => {
    "{each.line.written}{if each.ends_with_cr_lf { "\r\n" } else { "\n" }}"
  })

  concat([if @has_byte_order_mark { "\u{feff}" } else { "" }, lines.join("")])
}

test "a bad zone file stops the server from starting, and its line is named" {
  with_machine("www ipv4 192.0.2.1\nwww mx 1\n", () => {
    result = run_to_exit()
    expect result.exit_code == 2
    expect result.stderr.contains("line 2: the type must be ipv4, ipv6 or text")
    remove_file("zone")
    expect run_to_exit().exit_code == 2
  })
}

test "a file's first fault is reported, and a byte order mark is allowed only at its start" {
  line_a = "a.example ipv4 192.0.2.1\n"
  with_server("", small_zone, () => {
    expect_bad_file(concat([line_a, "# ", [0xff], "\n"]), ["line 2: the line isn't valid UTF-8"])
    expect_bad_file("{line_a}\u{feff}b.example ipv4 192.0.2.2\n", [
      "line 2: a name is up to 255 letters",
    ])
    expect_bad_file("\u{feff}", ["line 1: the line has no ending"])
    expect_bad_file("a.example mx 1\n# end", ["line 1: the type must be ipv4, ipv6 or text"])
  })
}

test "a file that's cut short is refused, unless that's exactly between two lines" {
  with_server("", small_zone, () => {
    for size in 1..small_zone.size {
      if size == 29 { continue }
      expect_bad_line(small_zone[..size], if size < 29 { 1 } else { 2 }, no_ending)
    }

    for last_line in ["# end", "  "] { expect_bad_line(small_zone + last_line, 3, no_ending) }

    reload_with(small_zone[..29])
    expect over_tcp("www.example mail.example") == "192.0.2.123 no-such-name"
  })
}

test "wherever a file is cut, it's served only if all of its lines are whole" (file: GoodFile) {
  with_server("", small_zone, () => {
    var size = 1
    for count in 1..=file.lines.size {
      whole = file.first_lines(count)
      for cut in size..whole.size { expect_bad_line(whole[..cut], count, no_ending) }
      expect_good_file(whole, file.lines[..count].count(each => each.line is :address))
      size = whole.size + 1
    }
  })
}

test "a CR that isn't right before a line feed makes its line bad, even a comment or a text" {
  with_server("", small_zone, () => {
    expect_bad_line("# zone\rwww.example ipv4 192.0.2.1\r", 1, stray_cr)
    expect_bad_line("a.example text hello\rwww.example ipv4 192.0.2.1\n", 1, stray_cr)
    expect_bad_line(small_zone + "# note\rb.example ipv4 192.0.2.2\n", 3, stray_cr)
    reload_with("a.example text hello\r\n")
    expect over_tcp("a.example", text_code) == "hello"
  })
}

test "wherever a CR is put, the file is served only if a line feed is next" (file: GoodFile) {
  whole = file.first_lines(file.lines.size)
  address_count = file.lines.count(each => each.line is :address)
  with_server("", small_zone, () => {
    for at in 0..=whole.size {
      (before, after) = (whole[..at], whole[at..])
      contents = concat([before, "\r", after])
      if after.starts_with("\n") and not before.ends_with("\r") {
        expect_good_file(contents, address_count)
      } else {
        expect_bad_line(contents, 1 + before.count(byte => byte == '\n'), stray_cr)
      }
    }
  })
}

test "a file of 0 bytes is refused" {
  with_server("", small_zone, () => expect_bad_file("", ["the file is empty"]))
}
