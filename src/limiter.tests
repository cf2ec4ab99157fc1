import random
import rate_limit { WindowLimit }
import ./budgets { RangeBudget }
import ./count { SlipRatio }

const start = MonotonicTime.distant_past() + 1h
const query_size = 9

fn address(text: Str) -> Addr { addr.parse(text) else panic("a test's address is valid") }

fn answer_with(value: [u8]) -> Answer {
  var answer = Answer()
  expect answer.add_record(value)
  answer
}

fn new_limiter(limit: Int, max_counts: TableSize = 100, slip_ratio: SlipRatio = 0) -> Limiter {
  prefixes = Prefixes { ipv4: 24, ipv6: 56 }
  rule = Rule { limit: WindowLimit { n: limit, per: 1s }, slip_ratio }
  Limiter(Policy { prefixes, rule, max_counts, budgets: Budgets(), max_networks: 1 }, [7; 16])
}

fn Limiter.ask(edit self, client: Str, after: Duration = 0s) -> Verdict {
  @judge(address(client), query_size, wire.no_such_name, start + after)
}

test "the window slides, and refusals don't use it up" {
  var limiter = new_limiter(2)
  expect limiter.ask("192.0.2.1") == :send
  expect limiter.ask("192.0.2.1", 600ms) == :send
  expect limiter.ask("192.0.2.1", 999_999us) == :drop
  expect limiter.ask("192.0.2.1", 1s) == :send
  expect limiter.ask("192.0.2.1", 1599ms) == :drop
  expect limiter.ask("192.0.2.1", 1600ms) == :send
}

test "a refused count runs on from one window to the next" {
  var limiter = new_limiter(1, slip_ratio: 3)
  verdicts = [0s, 0s, 0s, 1h, 1h, 1h, 1h, 1h].map(after => limiter.ask("192.0.2.1", after))
  expect verdicts == [:send, :drop, :drop, :send, :slip, :drop, :drop, :slip]
}

test "a flood keeps its count while others come and go" {
  var limiter = new_limiter(1, max_counts: 2)
  expect limiter.ask("192.0.2.1") == :send
  for other in 0..=255 {
    expect limiter.ask("10.0.{other}.1") == :send
    expect limiter.ask("192.0.2.1") == :drop
  }

  expect limiter.counts.size() == 2
}

test "a count is forgotten only after a whole table's worth of others" {
  size = each(1, 2, 1000)
  (other_count, verdict) = each((size - 1, Verdict.drop), (size, Verdict.send))
  var limiter = new_limiter(1, max_counts: size)
  for n in 0..size { expect limiter.ask("172.{n / 256}.{n % 256}.1") == :send }
  expect limiter.ask("192.0.2.1") == :send
  for n in 0..other_count { expect limiter.ask("10.{n / 256}.{n % 256}.1") == :send }
  expect limiter.ask("192.0.2.1") == verdict
}

test "each bit of the prefix tells counts apart, and no later bit does" (
  prefixes: Prefixes,
  client: Addr,
) {
  limiter = Limiter(Policy { ..new_limiter(1).policy, prefixes }, [7; 16])
  key = limiter.key_for(client, wire.no_such_name)
  length: Int = if client is :v4(_) { prefixes.ipv4 } else { prefixes.ipv6 }
  for bit in 0..client.bytes().size * 8 {
    var bytes = client.bytes()
    bytes[bit / 8] ^= u8(0x80) >> (bit % 8)
    other = addr.from_bytes(bytes) else panic("its size is the same")
    expect (limiter.key_for(other, wire.no_such_name) != key) == (bit < length)
  }
}

test "the two families have their own counts, even with prefixes of 0" {
  prefixes = Prefixes { ipv4: 0, ipv6: 0 }
  var limiter = Limiter(Policy { ..new_limiter(1).policy, prefixes }, [7; 16])
  verdicts = ["192.0.2.1", "2001:db8::1", "10.0.0.1", "::1"].map(client => limiter.ask(client))
  expect verdicts == [:send, :send, :drop, :drop]
}

test "the largest answers have their own counts if they differ in any one byte" {
  var limiter = new_limiter(1, max_counts: 5000)
  for at in 0..4088 {
    var value = List.filled(4088, u8('a'))
    value[at] = 'b'
    expect limiter.judge(address("192.0.2.1"), query_size, answer_with(value), start) == :send
  }
}

test "a count's key depends on every byte of the secret" {
  limiter = new_limiter(1)
  var secret = copy limiter.secret
  secret[each(0..16)] ^= 1
  client = address("192.0.2.1")
  expect Limiter(limiter.policy, secret).key_for(client, wire.no_such_name)
    != limiter.key_for(client, wire.no_such_name)
}

// The model below is written from the spec, and has each client's network written out by hand.
table Client | address: Str       | network: Str {
  first      | "192.0.2.0"        | "a"
  neighbor   | "192.0.2.255"      | "a"
  stranger   | "192.0.3.0"        | "b"
  first_v6   | "c000:200::"       | "c"
  next_v6    | "c000:200:0:ff::1" | "c"
  far_v6     | "c000:200:0:100::" | "d"
}

type Small = Int where 1 <= it <= 4
type SmallRatio = Int where 0 <= it <= 3
type Quarters = Int where 0 <= it <= 5
type Step = ask(client: Client, is_known_name: Bool, times: Small) | pause(Quarters)

type ModelCount { key: (Text, Text), sent_at: List<Int> = [], refused: Int = 0 }

type ModelNetwork { name: Text, spent: List<(Int, Int)> = [] }

// `counts` and `networks` have the least recently asked for first. Time is in quarters of a
// window, which are too far apart for the budget's extra time to show.
type Model {
  limit: Int,
  max_counts: Int,
  slip_ratio: Int,
  now: Int = 0,
  counts: List<ModelCount> = [],
  max_networks: Int = 1,
  networks: List<ModelNetwork> = [],
}

fn Model.judge(edit self, key: (Text, Text), has_room: Bool = true) -> Verdict {
  var count = match @counts.find_where(each => each.key == key) {
    some(index) => @counts.remove(index)
    none => ModelCount { key }
  }

  is_sent = has_room and count.sent_at.count(time => @now - time < 4) < @limit
  if is_sent { count.sent_at.push(@now) } else { count.refused += 1 }
  is_multiple = List.filled_by(count.refused, i => (i + 1) * @slip_ratio).has(count.refused)
  @counts.push(count)
  if @counts.size > @max_counts { _ = @counts.remove(0) }
  if is_sent { :send } else if is_multiple { :slip } else { :drop }
}

fn Model.judge_with_budget(edit self, key: (Text, Text), excess: Int, budget: Int) -> Verdict {
  var network = match @networks.find_where(each => each.name == key.0) {
    some(index) => @networks.remove(index)
    none => ModelNetwork { name: key.0 }
  }

  spent = network.spent.sum(((time, bytes)) => if @now - time < 4 { bytes } else { 0 })
  verdict = @judge(key, has_room: spent + excess <= budget)
  if verdict is :send { network.spent.push((@now, excess)) }
  @networks.push(network)
  if @networks.size > @max_networks { _ = @networks.remove(0) }
  verdict
}

test "the limiter agrees with a plain model" (
  limit: Small,
  max_counts: Small,
  slip_ratio: SmallRatio,
  steps: List<Step>,
) {
  var limiter = new_limiter(limit, max_counts, slip_ratio)
  var model = Model { limit, max_counts, slip_ratio }
  for step in steps {
    match step {
      :pause(quarters) => model.now += quarters
      :ask(client, is_known_name, times) => for _ in 0..times {
        answer = if is_known_name { wire.no_records } else { wire.no_such_name }
        verdict =
          limiter.judge(address(client.address), query_size, answer, start + 250ms * model.now)
        expect verdict == model.judge((client.network, "{is_known_name}"))
        expect limiter.counts.size() == model.counts.size
      }
    }
  }
}

type MediumTable = Int where 5 <= it <= 60

// There are 16 networks and 4 answers. Some are asked for much more often than others, so the order
// of use differs from the order of arrival.
test "the limiter agrees with the model over a long run that keeps the table full" (
  limit: Small,
  max_counts: MediumTable,
  slip_ratio: SmallRatio,
  seed: u64,
) {
  var limiter = new_limiter(limit, max_counts, slip_ratio)
  var model = Model { limit, max_counts, slip_ratio }
  var rng = random.new(seed)
  for _ in 0..500 {
    if rng.below(50) == 0 { model.now += 1 }
    (network, host) = (rng.below(1 + rng.below(16)), rng.below(256))
    client = if network % 2 == 0 { "10.0.{network}.{host}" } else { "a:0:0:{network}00::{host}" }
    value = "answer {rng.below(4)}"
    verdict =
      limiter.judge(address(client), query_size, answer_with(value), start + 250ms * model.now)
    expect verdict == model.judge(("{network}", value))
    expect limiter.counts.size() == model.counts.size
  }
}

type SmallBudget = Int where 0 <= it <= 40
type SmallTable = Int where 1 <= it <= 30

// Networks a and b are in an IPv4 range, and b is in a longer one too. c and d are in none.
test "with budgets, the limiter agrees with the model over a long run" (
  limit: Small,
  max_counts: SmallTable,
  slip_ratio: SmallRatio,
  max_networks: Small,
  a_budget: SmallBudget?,
  b_budget: SmallBudget?,
  elsewhere: SmallBudget?,
  seed: u64,
) {
  chosen = [("192.0.0.0/16", a_budget), ("192.0.3.0/24", b_budget)].map(((range, budget)) => {
    RangeBudget { range: addr.parse_net(range) else panic("a test's range is valid"), budget }
  })

  policy = new_limiter(limit, max_counts, slip_ratio).policy
  var limiter =
    Limiter(Policy { ..policy, budgets: Budgets(elsewhere, chosen), max_networks }, [7; 16])
  var model = Model { limit, max_counts, slip_ratio, max_networks }
  var rng = random.new(seed)
  for _ in 0..500 {
    if rng.below(10) == 0 { model.now += 1 }
    client = Client.all[rng.below(1 + rng.below(Client.all.size))]
    (asked_size, value) = (7 + rng.below(8), "v".repeat(1 + 3 * rng.below(5)))
    budget = if client.network == "a" {
      a_budget
    } else if client.network == "b" {
      b_budget
    } else {
      elsewhere
    }

    expected = match budget {
      some(bytes) =>
        model.judge_with_budget((client.network, value), max(8 + value.size - asked_size, 0), bytes)
      none => model.judge((client.network, value))
    }

    now = start + 250ms * model.now
    expect limiter.judge(address(client.address), asked_size, answer_with(value), now) == expected
  }
}
