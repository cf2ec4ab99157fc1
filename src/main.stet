// Starts the server. The claims about the whole program follow, since Stet takes them only here.
import cli
import io
import net
import tasks
import server/listener
import ./datagrams
import ./footprint
import ./limiter { Limiter, Policy }
import ./options { Options }
import ./reload
import ./served { Served }
import ./shares { Shares }
import ./stream
import ./zone_file

// The exit code is 2 for a bad option or zone file at the start, or a table that doesn't fit, and 1
// for any other failure.
fn main() -> u8 {
  reload.catch_sighup()
  options = cli.read<Options>("resolver") catch e { return cli.report(e) }
  if options.why_address_is_bad() is some(reason) { return io.report(2, "resolver: {reason}") }

  zone_path = options.zone.path()
  records = zone_file.read_at_start(zone_path) catch e {
    return io.report(2, "resolver: can't load the zone: {e}")
  }

  policy = options.limiting.policy()
  memory = footprint.process_memory()
    else return io.report(1, "resolver: can't tell how much memory there is, so set STET_MEMORY")
  if footprint.why_table_is_too_large(memory, records, policy) is some(reason) {
    return io.report(2, "resolver: {reason}")
  }

  address = options.listen
  socket = net.listen_udp(address.host, address.port)
  with Served = served.CurrentZone(records),
      stream.Slots = Shares(stream.options.effective_max_connections()) {
    has_listened = listener.serve(
      address.host,
      address.port,
      stream.options,
      port => Console.line("listening on {address.line_with_port(port)}"),
      connection => stream.handle_connection(edit connection, policy.prefixes),
      stream.send_no_goodbye,
      background: () => {
        _ = tasks.all(
          () => serve_datagrams(socket, policy),
          () => reload.on_each_sighup(zone_path, memory, policy),
        )
      },
    )
    if has_listened { 0 } else { 1 }
  }
}

fn serve_datagrams(socket: net.Socket, policy: Policy) {
  var secret = [u8(0); 16]
  for index, byte in Random.bytes(16) { secret[index] = byte }
  var limiter = Limiter(policy, secret)
  datagrams.serve(socket, edit limiter)
  if not tasks.is_canceled() { tasks.quit(io.report(1, "resolver: the UDP socket failed")) }
}

// --- Claims about the limiter ---

// The loop that asks the limiter is the only code that sends a datagram.
claim never uses Udp except [net.listen_udp, datagrams.serve]

// A limiter's secret is 16 bytes from the system's random source, so a forger can't aim at a count.
claim before Limiter.new(_, secret) { last Random.bytes returned drawn and secret[..] == drawn }

// The loop is given that limiter.
claim before datagrams.serve(_, given) inside serve_datagrams {
  last Limiter.new returned made and identical(given, made)
}

// A reload can't renew an allowance or a budget, since only the UDP loop makes a limiter, once.
claim never uses Limiter.new except [serve_datagrams]
claim before Limiter.new inside serve_datagrams { Limiter.new never called }

// --- Claims about memory ---

// The server listens only if the zone, a full table and a full ledger fit in half of the memory.
claim before net.listen_udp {
  last footprint.process_memory returned some(memory)
    and last zone_file.parse returned records
    and any cli.read<Options>(_, _, _, _, _) returned options {
      footprint.fits(memory, records, options.limiting.policy())
    }
}

claim before listener.serve { net.listen_udp called }

// No other table or ledger is ever made.
claim before Limiter.new(policy, _) {
  last footprint.process_memory returned some(memory)
    and last zone_file.parse returned records
    and footprint.fits(memory, records, policy)
}

// A reload goes by the same memory and options as the start did.
claim before reload.on_each_sighup(_, memory, policy) {
  last footprint.process_memory returned some(found)
    and memory == found
    and any cli.read<Options>(_, _, _, _, _) returned options {
      identical(policy, options.limiting.policy())
    }
}

// --- Claims about the zone ---

// Files are read only by the two functions that check for a write meanwhile.
claim never uses files except [zone_file.read_bytes, zone_file.read_for_reload]

// The first zone that's served is the one that was found to fit, and only a reload replaces it.
claim before served.CurrentZone.new(first) {
  last zone_file.parse returned records and identical(first, records)
}

claim never uses Served.replace except [reload.reload]

// --- Claims about SIGHUP ---

// SIGHUP is caught before the server reads its options or any file. So it's caught before the
// server says that it's listening too, which by the claims about memory comes after the options.
claim before cli.read { net.Reload.wait called }
claim before Disk.open { net.Reload.wait called }

// --- Claims about streams ---

// Nothing answers on a stream without first counting it in its network's share.
claim never uses stream.answer_queries except [stream.serve_client]
