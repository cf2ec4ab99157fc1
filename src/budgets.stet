// Says which networks have a budget, and how large it is.
import addr { Addr, Net }
import ./spending { Budget }

// One use of --budget-for.
pub data RangeBudget { range: Net, budget: Budget? }

pub RangeBudget is Shown {
  fn text(self) -> Text {
    if @budget is some(bytes) { "{@range}={bytes}" } else { "{@range}=none" }
  }
}

pub RangeBudget is FromText {
  misfit = "must be RANGE=BYTES or RANGE=none, with no bit set past the range's length"

  fn read(text: Str) -> RangeBudget? {
    (range_text, rest) = text.cut('=')
    range = try addr.parse_net(range_text)
    bytes = try rest
    if bytes == "none" { return RangeBudget { range, budget: none } }
    RangeBudget { range, budget: try Budget.of(try bytes.to_int()) }
  }
}

// `elsewhere` is for the networks that are in no range. A search tries each of `lengths`, so it
// takes no longer for thousands of ranges than for a few.
pub type Budgets { elsewhere: Budget?, ranges: Map<Net, Budget?>, lengths: Set<Int> }
  claim every range, _ in @ranges { @lengths.has(range.prefix_length) }

pub fn Budgets.new(elsewhere: Budget? = none, chosen: [RangeBudget] = []) -> Budgets {
  var budgets = Budgets { elsewhere, ranges: Map(), lengths: Set() }
  for each in chosen {
    budgets.lengths.add(each.range.prefix_length)
    budgets.ranges[each.range] = each.budget
  }

  budgets
}

// Whether `network` is of the range's family, and has its leading bits.
spec fn is_in(network: Addr, range: Net) -> Bool { Net.new(network, range.prefix_length) == range }

fn Budgets.longest_range(self, network: Addr) -> Net? {
  claim if result is some(found) { @ranges.has(found) and is_in(network, found) }
  claim every range, _ in @ranges {
    if is_in(network, range) {
      result is some(found) and found.prefix_length >= range.prefix_length
    }
  }

  var longest: Net? = none
  for length in @lengths {
    invariant every range, _ in @ranges {
      if is_in(network, range) and not _rest.has(range.prefix_length) {
        longest is some(found) and found.prefix_length >= range.prefix_length
      }
    }

    range = Net.new(network, length) else continue  // It's too long for IPv4.
    if @ranges.has(range) and length > (longest?.prefix_length else -1) { longest = range }
  }

  longest
}

// Returns none if the network has no budget.
pub fn Budgets.for_network(self, network: Addr) -> Budget? {
  claim result == match @longest_range(network) {
    some(range) => @ranges[range]
    none => @elsewhere
  }

  // No network has a budget unless memory is set aside for it.
  claim if result is not none { @is_any_set() }

  if @longest_range(network) is some(range) { @ranges[range] } else { @elsewhere }
}

pub fn Budgets.is_any_set(self) -> Bool {
  @elsewhere is not none or @ranges.any((_, budget) => budget is not none)
}

pub fn Budgets.range_count(self) -> Size { @ranges.size }
