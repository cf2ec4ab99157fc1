const start = MonotonicTime.distant_past() + 1h

// Records a reply that's `excess` bytes larger than its query, and returns false if it has no room.
fn Spending.spend(edit self, excess: Int, after: Duration = 0s) -> Bool {
  exchange = Exchange { query_size: 9, reply_size: 9 + excess }
  if not @has_room(exchange, start + after) { return false }
  @record(exchange, start + after)
  true
}

test "a budget can be filled exactly, and a refused excess doesn't block a smaller one" {
  var spending = Spending(250, 1s)
  expect [251, 100, 100, 51, 50, 1].map(excess => spending.spend(excess))
    == [false, true, true, false, true, false]
}

test "a reply that's no larger than its query always has room, and earns nothing back" {
  budget = each(0, 100)
  var spending = Spending(budget, 1s)
  expect spending.spend(budget)
  expect [0, -3, -9, 1].map(excess => spending.spend(excess)) == [true, true, true, false]
}

test "an excess counts for a window, and for at most a tenth and 1 ms more" {
  length = each(1us, 999us, 15ms, 1s, 8784h)
  budget = each(2, 10, 11, 0x7fff_ffff)
  var spending = Spending(budget, length)
  expect spending.spend(budget - 1)

  // A later excess may join its group, and so keep it counting.
  expect spending.spend(1, max(length / 10 - 1us, 0s))
  expect not spending.spend(1, length - 1us)
  expect spending.spend(budget - 1, length + length / 10 + 1ms)
}

type SmallBudget = Int where 0 <= it <= 60
type SmallExcess = Int where -2 <= it <= 12
type PauseInMs = Int where 0 <= it <= 30

test "spending is never over the budget, nor refused long before it" (
  budget: SmallBudget,
  steps: List<(PauseInMs, SmallExcess)>,
) {
  var spending = Spending(budget, 100ms), now = 0, spent = List<(Int, Int)>()
  for (pause, excess) in steps {
    now += pause
    if spending.spend(excess, 1ms * now) {
      spent.push((now, max(excess, 0)))
      expect spent.sum(((at, bytes)) => if now - at < 100 { bytes } else { 0 }) <= budget
    } else {
      expect excess > 0
      expect spent.sum(((at, bytes)) => if now - at < 111 { bytes } else { 0 }) + excess > budget
    }
  }
}

test "steady spending needs as many groups as its memory is reckoned by, and no more" {
  var spending = Spending(0x7fff_ffff, 100s), most = 0
  for step in 0..4000 {
    expect spending.spend(1, 250ms * step)
    most = max(most, spending.window.group_count())
  }

  expect most == max_groups
}
