// Reckons the most memory that the zone and the table of counts can take. They may have half of the
// process's memory, since the stream's slots are counted to fit in the other half.
//
// It goes by sizes and never by a measurement, so the same options always get the same verdict.
// README.md gives operators these figures, and test/memory.stet tries them on the built program.
import rate_limit { WindowLimit }
import runtime
import unix { Machine }
import ./limiter { Policy, TableSize }
import ./tally
import ./zone { Zone }

// What the process takes with an empty zone and table, and the pages that it has only partly used.
const program_bytes = 1 << 20

// An answer's place in the zone's set and map, just after they've doubled.
const bytes_per_answer = 512

// A name is kept twice, and an answer's list may have as much room again to spare. The allocator
// rounds both up.
const bytes_per_zone_byte = 3

// A count's place in the table, just after that has doubled.
const bytes_per_count = 240

// A group of answers takes 24 bytes. A count doubles its room for them as it grows, and the blocks
// that it has outgrown may stay in use as well, since they share their pages with other counts.
const bytes_per_group = 48

// Returns the process's limit. If the operator has turned that off, it's all of the machine's.
pub fn process_memory() -> Int? {
  if runtime.read(:memory_limit) is some(limit) { return limit }
  :ok(machine) = Machine.memory() else return none
  machine.total
}

fn zone_bytes(zone: Zone) -> Int {
  bytes_per_answer * zone.answer_count() + bytes_per_zone_byte * zone.content_size()
}

// The most that one count can take, whatever it's asked and when.
fn count_bytes(limit: WindowLimit) -> Int {
  claim result >= bytes_per_count + bytes_per_group * tally.max_groups(limit)

  var room = 4
  while room < tally.max_groups(limit) { room *= 2 }
  bytes_per_count + bytes_per_group * room
}

// Whether the zone and a full table, with every count at its largest, fit in half of `memory`.
pub spec fn fits(memory: Int, zone: Zone, policy: Policy) -> Bool {
  table_bytes = policy.max_entries * count_bytes(policy.rule.limit)
  2 * (program_bytes + zone_bytes(zone) + table_bytes) <= memory
}

// Returns none if not even one count would fit.
pub fn largest_table_size(memory: Int, zone: Zone, limit: WindowLimit) -> TableSize? {
  claim every policy: Policy {
    if policy.rule.limit == limit {
      fits(memory, zone, policy) == (result is some(largest) and policy.max_entries <= largest)
    }
  }

  TableSize.of((memory / 2 - program_bytes - zone_bytes(zone)) / count_bytes(limit))
}
