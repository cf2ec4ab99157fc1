import cli
import io
import net
import rate_limit { WindowLimit }
import tasks
import server/listener
import ./budgets { Budgets, RangeBudget }
import ./datagrams
import ./footprint
import ./ledger { NetworkCount }
import ./limiter { Limiter, Policy, TableSize }
import ./network { Ipv4Prefix, Ipv6Prefix, Prefixes }
import ./reload
import ./served { Served }
import ./shares { Shares }
import ./spending { Budget, WindowLength }
import ./stream
import ./tally { Rule, SlipRatio }
import ./zone { Zone }
import ./zone_file

// These two bounds are the widest that rate_limit allows.
const max_exact_limit = 4096
type AnswerLimit = Int where 1 <= it <= 0x7fff_ffff

// Answers lookups from a zone file, and limits the identical answers that a network gets over UDP.
data Options is cli.Cli {
  listen: net.Address,  // where to listen, for both UDP and TCP
  zone: cli.File,       // the records to serve, which SIGHUP reads again
  limiting: LimitOptions,
}

data LimitOptions is cli.Cli {
  limit: AnswerLimit = 5,  // how many identical answers a network gets in any one window
  window: WindowLength = 1s,  // the length of the sliding window
  slip: SlipRatio = 2,  // every nth refused answer gets a truncated reply, or 0 for none
  ipv4_prefix: Ipv4Prefix = 24,  // how many leading bits make an IPv4 network
  ipv6_prefix: Ipv6Prefix = 56,  // how many leading bits make an IPv6 network
  table_size: TableSize = 100_000,  // the most entries that the table of counts holds
  budget: Budget?,  // the most bytes that a network's answers exceed its queries by, in one window
  budget_for: List<RangeBudget>,  // RANGE=BYTES or RANGE=none, for each network in that range
  budget_networks: NetworkCount = 10_000,  // the most networks whose spending is remembered
}
  where has_no_repeats(budget_for), "--budget-for has a range that's given twice",
    splits_no_network(budget_for, Prefixes { ipv4: ipv4_prefix, ipv6: ipv6_prefix }),
    "--budget-for has a range that's longer than its family's prefix"

fn has_no_repeats(chosen: [RangeBudget]) -> Bool {
  Set.of(chosen.map(each => each.range)).size == chosen.size
}

fn splits_no_network(chosen: [RangeBudget], prefixes: Prefixes) -> Bool {
  chosen.all(each => each.range.prefix_length <= prefixes.length_for(each.range.first))
}

fn LimitOptions.policy(self) -> Policy {
  Policy {
    prefixes: Prefixes { ipv4: @ipv4_prefix, ipv6: @ipv6_prefix },
    rule: Rule {
      limit: WindowLimit { n: @limit, per: @window, exact: max_exact_limit },
      slip_ratio: @slip,
    },
    max_entries: @table_size,
    budgets: Budgets(@budget, @budget_for),
    max_networks: @budget_networks,
  }
}

// The loop that asks the limiter is the only code that sends a datagram.
claim never uses Udp except [net.listen_udp, datagrams.serve]

// A limiter's secret is 16 bytes from the system's random source, so a forger can't aim at a count.
claim before Limiter.new(_, secret) { last Random.bytes returned drawn and secret[..] == drawn }

// The loop is given that limiter.
claim before datagrams.serve(_, given) inside serve_datagrams {
  last Limiter.new returned made and identical(given, made)
}

// The server listens only if the zone, a full table and a full ledger fit in half of the memory.
claim before net.listen_udp {
  last footprint.process_memory returned some(memory)
    and last zone_file.parse returned records
    and any cli.read<Options>(_, _, _, _, _) returned options {
      footprint.fits(memory, records, options.limiting.policy())
    }
}

claim before listener.serve { net.listen_udp called }

// SIGHUP is caught before the server reads its options or any file, or says that it's listening.
claim before cli.read { net.Reload.wait called }
claim before Disk.open { net.Reload.wait called }
claim before listener.serve { net.Reload.wait called }

// Files are read only by the two functions that check for a write meanwhile.
claim never uses files except [zone_file.read_bytes, zone_file.read_for_reload]

// No other table or ledger is ever made.
claim before Limiter.new(policy, _) {
  last footprint.process_memory returned some(memory)
    and last zone_file.parse returned records
    and footprint.fits(memory, records, policy)
}

// The first zone that's served is the one that was found to fit, and only a reload replaces it.
claim before served.Holder.new(first) {
  last zone_file.parse returned records and identical(first, records)
}

claim never uses Served.replace except [reload.reload]

// A reload goes by the same memory and options as the start did.
claim before reload.on_each_sighup(_, memory, policy) {
  last footprint.process_memory returned some(found)
    and memory == found
    and any cli.read<Options>(_, _, _, _, _) returned options {
      identical(policy, options.limiting.policy())
    }
}

// A reload can't renew an allowance or a budget, since only the UDP loop makes a limiter, once.
claim never uses Limiter.new except [serve_datagrams]
claim before Limiter.new inside serve_datagrams { Limiter.new never called }

// Nothing answers on a stream without first counting it in its network's share.
claim never uses stream.answer_queries except [stream.serve_client]

// The exit code is 2 for a bad option or zone file at the start, or a table that doesn't fit, and 1
// for any other failure.
fn main() -> u8 {
  reload.catch_sighup()
  options = cli.read<Options>("resolver") catch e { return cli.report(e) }
  address = options.listen
  if address.port == 0 {
    return io.report(2, "resolver: --listen can't have port 0, since UDP and TCP share a port")
  }

  zone_path = options.zone.path()
  records = zone_file.read_at_start(zone_path) catch e {
    return io.report(2, "resolver: can't load the zone: {e}")
  }

  policy = options.limiting.policy()
  memory = footprint.process_memory()
    else return io.report(1, "resolver: can't tell how much memory there is, so set STET_MEMORY")
  if why_table_is_too_large(memory, records, policy) is some(reason) {
    return io.report(2, "resolver: {reason}")
  }

  socket = net.listen_udp(address.host, address.port)
  with Served = served.Holder(records),
      stream.Slots = Shares(stream.options.effective_max_connections()) {
    has_listened = listener.serve(
      address.host,
      address.port,
      stream.options,
      port => Console.line("listening on {address.line_with_port(port)}"),
      connection => stream.handle_connection(edit connection, policy.prefixes),
      stream.send_no_goodbye,
      background: () => {
        _ = tasks.all(
          () => serve_datagrams(socket, policy),
          () => reload.on_each_sighup(zone_path, memory, policy),
        )
      },
    )
    if has_listened { 0 } else { 1 }
  }
}

fn why_table_is_too_large(memory: Int, records: Zone, policy: Policy) -> LogLine? {
  half: LogLine = if policy.budgets.is_any_set() {
    "what --budget-networks leaves of half of the memory"
  } else {
    "half of the memory"
  }

  largest = footprint.largest_table_size(memory, records, policy)
    else return "no --table-size would fit, with the zone, in {half}"
  if policy.max_entries <= largest { return none }
  "to fit in {half}, --table-size can be at most {largest}"
}

fn serve_datagrams(socket: net.Socket, policy: Policy) {
  var secret = [u8(0); 16]
  for index, byte in Random.bytes(16) { secret[index] = byte }
  var limiter = Limiter(policy, secret)
  datagrams.serve(socket, edit limiter)
  if not tasks.is_canceled() { tasks.quit(io.report(1, "resolver: the UDP socket failed")) }
}
