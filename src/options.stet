// Reads and checks the command line. The comments on `Options` and on the fields are its --help.
import cli
import net
import rate_limit { WindowLimit }
import ./budgets { Budgets, RangeBudget }
import ./count { Rule, SlipRatio }
import ./ledger { LedgerSize }
import ./limiter { Policy, TableSize }
import ./network { Ipv4Prefix, Ipv6Prefix, Prefixes }
import ./spending { Budget, WindowLength }

// These two bounds are the widest that rate_limit allows.
const max_exact_limit = 4096
type AnswerLimit = Int where 1 <= it <= 0x7fff_ffff

// Answers lookups from a zone file, and limits the identical answers that a network gets over UDP.
pub data Options is cli.Cli {
  listen: net.Address,  // where to listen, for both UDP and TCP
  zone: cli.File,       // the records to serve, which SIGHUP reads again
  limiting: LimitOptions,
}

pub data LimitOptions is cli.Cli {
  limit: AnswerLimit = 5,     // how many identical answers a network gets in any one window
  window: WindowLength = 1s,  // the length of the sliding window
  slip: SlipRatio = 2,        // every nth refused answer gets a truncated reply, or 0 for none
  prefix_lengths: PrefixOptions,
  table_size: TableSize = 100_000,  // the most entries that the table of counts holds
  budget: Budget?,  // the most bytes that a network's answers exceed its queries by, in one window
  budget_for: List<RangeBudget>,  // RANGE=BYTES or RANGE=none, for each network in that range
  budget_networks: LedgerSize = 10_000,  // the most networks whose spending is remembered
}
  where has_no_repeats(budget_for), "--budget-for has a range that's given twice",
    splits_no_network(budget_for, prefix_lengths.prefixes()),
    "--budget-for has a range that's longer than its family's prefix"

pub data PrefixOptions is cli.Cli {
  ipv4_prefix: Ipv4Prefix = 24,  // how many leading bits make an IPv4 network
  ipv6_prefix: Ipv6Prefix = 56,  // how many leading bits make an IPv6 network
}

fn PrefixOptions.prefixes(self) -> Prefixes { Prefixes { ipv4: @ipv4_prefix, ipv6: @ipv6_prefix } }

pub fn Options.why_address_is_bad(self) -> LogLine? {
  if @listen.port != 0 { return none }
  "--listen can't have port 0, since UDP and TCP share a port"
}

fn has_no_repeats(chosen: [RangeBudget]) -> Bool {
  Set.of(chosen.map(each => each.range)).size == chosen.size
}

fn splits_no_network(chosen: [RangeBudget], prefixes: Prefixes) -> Bool {
  chosen.all(each => each.range.prefix_length <= prefixes.length_for(each.range.first))
}

pub fn LimitOptions.policy(self) -> Policy {
  Policy {
    prefixes: @prefix_lengths.prefixes(),
    rule: Rule {
      limit: WindowLimit { n: @limit, per: @window, exact: max_exact_limit },
      slip_ratio: @slip,
    },
    max_counts: @table_size,
    budgets: Budgets(@budget, @budget_for),
    max_networks: @budget_networks,
  }
}
