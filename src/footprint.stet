// Reckons the most memory that the zone, the table of counts and the ledger can take. They may have
// half of the process's memory, since the stream's slots are counted to fit in the other half.
//
// It goes by sizes and never by a measurement, so the same options always get the same verdict.
// README.md gives operators these figures, and test/memory_*.stet try them on the built program.
import rate_limit { WindowLimit }
import runtime
import unix { Machine }
import ./count
import ./limiter { Policy, TableSize }
import ./spending
import ./zone { Zone }

// What the process takes with an empty zone and table, and the pages that it has only partly used.
const program_bytes = 1 << 20

// An answer's place in the zone's set and map, just after they've doubled.
const bytes_per_answer = 512

// A name is kept twice, and an answer's list may have as much room again to spare. The allocator
// rounds both up.
const bytes_per_zone_byte = 3

// A count's place in the table, just after that has doubled.
const bytes_per_count = 240

// A group of answers takes 24 bytes. A count doubles its room for them as it grows, and the blocks
// that it has outgrown may stay in use as well, since they share their pages with other counts.
const bytes_per_group = 48

// Half is a network's room for 16 groups. The rest is for its place in the ledger, just after that
// has doubled, and for the blocks that forgotten networks leave behind.
const bytes_per_network = 2 * 16 * bytes_per_group
claim spending.max_groups <= 16

// A range is read from the command line, and kept in the policy's copies. `program_bytes` covers
// the first few.
const bytes_per_range = 1024
const ranges_in_program = 100

// Returns the process's limit. If the operator has turned that off, it's all of the machine's.
pub fn process_memory() -> Int? {
  if runtime.read(:memory_limit) is some(limit) { return limit }
  :ok(machine) = Machine.memory() else return none
  machine.total
}

pub fn zone_bytes(zone: Zone) -> Int {
  bytes_per_answer * zone.answer_count() + bytes_per_zone_byte * zone.content_size
}

// The most that one count can take, whatever it's asked and when.
fn count_bytes(limit: WindowLimit) -> Int {
  claim result >= bytes_per_count + bytes_per_group * count.max_groups(limit)

  var room = 4
  while room < count.max_groups(limit) { room *= 2 }
  bytes_per_count + bytes_per_group * room
}

fn range_bytes(policy: Policy) -> Int {
  bytes_per_range * max(policy.budgets.range_count() - ranges_in_program, 0)
}

// The ledger stays empty unless some network has a budget.
fn largest_ledger(policy: Policy) -> Int {
  if policy.budgets.is_any_set() { policy.max_networks } else { 0 }
}

// The claims' own sum, with every count and network at its largest. It's kept apart from the code's
// so that a slip in either fails a proof. A new part goes here and in `fixed_bytes`.
spec fn total_bytes(zone: Zone, policy: Policy) -> Int {
  table_bytes = policy.max_counts * count_bytes(policy.rule.limit)
  ledger_bytes = largest_ledger(policy) * bytes_per_network
  program_bytes + range_bytes(policy) + zone_bytes(zone) + table_bytes + ledger_bytes
}

// Whether the zone, a full table and a full ledger fit in half of `memory`.
pub spec fn fits(memory: Int, zone: Zone, policy: Policy) -> Bool {
  2 * total_bytes(zone, policy) <= memory
}

// A reload holds both zones for a while, and may go up to three quarters of the memory for that.
// The figures here and a stream's are cautious enough to spare that much, but not the whole.
pub spec fn may_replace(memory: Int, zone: Zone, earlier: Zone, policy: Policy) -> Bool {
  fits(memory, zone, policy) and 4 * (total_bytes(zone, policy) + zone_bytes(earlier)) <= 3 * memory
}

// All but the zone and the table. A large --budget-networks can make it too large for an Int.
fn fixed_bytes(policy: Policy) -> i128 {
  program_bytes + i128(range_bytes(policy)) + i128(largest_ledger(policy)) * bytes_per_network
}

// Returns the largest that fits with the rest of `policy`, or none if not even one count would.
pub fn largest_table_size(memory: Int, zone: Zone, policy: Policy) -> TableSize? {
  claim every max_counts: TableSize {
    fits(memory, zone, Policy { ..policy, max_counts })
      == (result is some(largest) and max_counts <= largest)
  }

  room = i128(memory / 2 - zone_bytes(zone)) - fixed_bytes(policy)
  if room < 0 { return none }
  TableSize.of(Int(room) / count_bytes(policy.rule.limit))
}

// Returns what to tell the operator if `policy`'s tables don't fit.
pub fn why_table_is_too_large(memory: Int, zone: Zone, policy: Policy) -> LogLine? {
  half: LogLine = if policy.budgets.is_any_set() {
    "what --budget-networks leaves of half of the memory"
  } else {
    "half of the memory"
  }

  largest = largest_table_size(memory, zone, policy)
    else return "no --table-size would fit, with the zone, in {half}"
  if policy.max_counts <= largest { return none }
  "to fit in {half}, --table-size can be at most {largest}"
}

// Returns the most `zone_bytes` that a zone may have, if it's to replace `earlier`.
pub fn room_for_reload(memory: Int, earlier: Zone, policy: Policy) -> Int {
  claim every zone: Zone {
    (zone_bytes(zone) <= result) == may_replace(memory, zone, earlier, policy)
  }

  three_quarters = memory - memory.ceil_div(4)
  table_bytes = policy.max_counts * count_bytes(policy.rule.limit)
  min(memory.floor_div(2), three_quarters - zone_bytes(earlier))
    - table_bytes
    - Int(fixed_bytes(policy))
}

// A reload holds one line of the file at a time, so even a comment has to fit.
pub fn max_line_bytes(memory: Int) -> Size { memory / 256 }
