// Starts the built server, signals it and reads its reports.
part of harness

pub const reloaded = "resolver: reloaded the zone"

// The zone is in the file "zone", in a file that "zone" links to, or on standard input.
pub type Source = file | link | pipe

// How a script wants its server. It listens on the script's own port.
pub data Setup {
  zone: Text,
  options: List<Text> = [],
  host: Text = "127.0.0.1",
  memory: Setting? = none,  // STET_MEMORY
  max_files: Int? = none,
  source: Source = :file,
  keeps_reports: Bool = false,  // Its log is for `next_report`, and doesn't join the script's.
}

pub fn Setup.with_option(self, option: Str) -> Setup {
  Setup { ..self, options: @options + [copy option] }
}

pub type Server { child: exec.Child, log: LineReader }

// Returns once the server is listening.
pub fn Server.new(setup: Setup) -> Server {
  server = Server.launch(setup)
  server.wait_until_listening()
  server
}

// Returns at once, while the server is still starting.
pub fn Server.launch(setup: Setup) -> Server {
  match setup.source {
    :file => io.save("zone", setup.zone)
    :link => link_zone_to("first", setup.zone)
    :pipe => {}
  }

  :started(child) = exec.start(setup.command(), setup.start()) else panic("the server didn't start")
  if setup.source is :pipe {
    pipe = Exec.stream(child, :input) else panic("the input is a pipe")
    pipe.add(setup.zone)
    Net.close(pipe)
  }

  Server { child, log: LineReader(4096) }
}

// Saves `zone` as the file `target`, and renames a symbolic link to that over "zone".
pub fn link_zone_to(target: Path, zone: Str) {
  io.save(target, zone)
  file_details.make_symlink(target, "link")
  io.rename("link", "zone")
}

fn Setup.command(self) -> exec.Command {
  zone_path = if @source is :pipe { "/dev/stdin" } else { "zone" }
  arguments: List<Text> = ["--listen={@host}:{port()}", "--zone={zone_path}"]
  exec.any_program(Env.get("PROGRAM") else panic("PROGRAM isn't set"), arguments + @options)
}

fn Setup.start(self) -> exec.Start {
  var start = exec.Start { output: :pipe, error: if @keeps_reports { :pipe } else { :inherit } }
  if @memory is some(value) {
    start.settings.push(exec.EnvVar { name: "STET_MEMORY", value })
  }

  if @max_files is some(count) {
    start.limits.push(exec.ResourceLimit { resource: :files, soft: count, hard: count })
  }

  if @source is :pipe {
    start.input = :pipe
    start.input_permit = exec.any_input()
  }

  start
}

// It's false if the server ends without listening.
fn Server.listens(self) -> Bool { Exec.stream(@child, :output)?.next() is not none }

pub fn Server.wait_until_listening(self) { check(@listens(), "the server starts") }

pub fn Server.stop(self) {
  check(exec.stop(@child, :term, 10s) is :exited(0), "the server stops cleanly")
}

// Returns what a server that refuses to start says on standard error.
pub fn refusal(setup: Setup) -> Text {
  var server = Server.launch(Setup { ..setup, keeps_reports: true })
  check(not server.listens(), "the server refuses to start with {setup.options}")
  var said = ""
  while server.next_log_line() is some(line) { said.add("{line}\n") }
  check(exec.wait_for_end(server.child) is :exited(2), "the server exits with 2")
  said
}

// Returns the size of table that the server offers when it refuses this setup.
pub fn offered_size(setup: Setup) -> Int {
  said = refusal(setup)
  line = said.lines().first_where(each => each.contains("--table-size"))
    else panic("the server doesn't name --table-size: {said}")
  [size] = line.words().filter_map(word => word.to_int()) else panic("no one size is in: {line}")
  size
}

pub fn Server.send_sighup(self) {
  check(Exec.signal(@child, :hup, false) is :done, "SIGHUP is sent")
}

fn Server.bytes_read(self) -> Int {
  pid = Exec.pid(@child)
  io.read_text("/proc/{pid}/io").words().get(1)?.to_int() else panic("Linux counts what's read")
}

// Sends SIGHUP, and returns once the server is reading a large file.
pub fn Server.begin_reload(self) {
  earlier = @bytes_read()
  @send_sighup()
  @wait_until_reading(earlier)
}

// Returns once the server has read 100 KB more than `earlier`.
pub fn Server.wait_until_reading(self, earlier: Int = 0) {
  deadline = Clock.monotonic() + 20s
  while @bytes_read() - earlier < 100_000 {
    check(Clock.monotonic() < deadline, "the server reads the file")
    _ = tasks.sleep(1ms)
  }
}

fn Server.next_log_line(edit self) -> Text? {
  pipe = Exec.stream(@child, :error) else panic("the setup keeps reports")
  if not tasks.limit_waits(60s, () => pipe.next_line(edit @log)) { return none }
  @log.line().utf8_lossy()
}

// Skips any line that the listener or the runtime logs.
pub fn Server.next_report(edit self) -> Text {
  loop {
    line = @next_log_line() else panic("expected that a reload is reported")
    if line.starts_with("resolver: ") { return line }
  }
}

// Renames a file that holds `zone` over the zone file, sends SIGHUP, and returns the report.
pub fn Server.report_for(edit self, zone: Str) -> Text {
  io.save("zone", zone, durable: false)
  @send_sighup()
  @next_report()
}

pub fn Server.reload(edit self, zone: Str) {
  report = @report_for(zone)
  check(report == reloaded, "the zone is taken, and not: {report}")
}
