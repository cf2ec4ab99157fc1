import cli
import io
import net
import tasks
import server/listener
import ./datagrams
import ./stream
import ./zone { Zone }

// Answers lookups from a zone file.
data Options is cli.Cli {
  listen: net.Address,  // where to listen, for both UDP and TCP
  zone: cli.File,       // the records to serve
}

// The exit code is 2 for a bad option or zone file, and 1 for any other failure.
fn main() -> u8 {
  options = cli.read<Options>("resolver") catch e { return cli.report(e) }
  address = options.listen
  if address.port == 0 {
    return io.report(2, "resolver: --listen can't have port 0, since UDP and TCP share a port")
  }

  records = zone.parse(io.read_text(options.zone.path())) catch e {
    return io.report(2, "resolver: can't load the zone: {e}")
  }

  socket = net.listen_udp(address.host, address.port)
  has_listened = listener.serve(
    address.host,
    address.port,
    stream.options,
    port => Console.line("listening on {address.line_with_port(port)}"),
    connection => stream.handle_connection(edit connection, records),
    stream.send_no_goodbye,
    background: () => serve_datagrams(socket, records),
  )
  if has_listened { 0 } else { 1 }
}

fn serve_datagrams(socket: net.Socket, records: Zone) {
  datagrams.serve(socket, records)
  if not tasks.is_canceled() { tasks.quit(io.report(1, "resolver: the UDP socket failed")) }
}
