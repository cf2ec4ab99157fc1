import cli
import io
import net
import serving
import tasks
import ./datagrams
import ./zone

// Answers lookups from a zone file.
data Options is cli.Cli {
  listen: net.Address,  // where to listen
  zone: cli.File,       // the records to serve
}

// The exit code is 2 for a bad option or zone file, and 1 for any other failure.
fn main() -> u8 {
  options = cli.read<Options>("resolver") catch e { return cli.report(e) }
  records = zone.parse(io.read_text(options.zone.path())) catch e {
    return io.report(2, "resolver: can't load the zone: {e}")
  }

  _serving = serving.begin()
  socket = net.listen_udp(options.listen.host, options.listen.port)
  Console.line("listening on {options.listen}")
  tasks.cancel_when(() => datagrams.serve(socket, records), () => { _ = Signal.wait_for_term() })
  0
}
