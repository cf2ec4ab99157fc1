// A limit over `exact` groups its answers. limiter.tests covers the limits that don't.
const start = MonotonicTime.distant_past() + 1h

// Asks `times` times at one moment, and returns how many full answers that got.
fn Count.ask(edit self, rule: Rule, after: Duration, times: Int) -> Int {
  var sent = 0
  for _ in 0..times {
    if @judge(rule, start + after) is :send { sent += 1 }
  }

  sent
}

// 1/4096 of this window is 1 s.
fn large_rule(limit: Int) -> Rule {
  Rule { limit: WindowLimit { n: limit, per: 4096s, exact: 4096 }, slip_ratio: 0 }
}

test "a limit of 4096 frees each answer when it's exactly one window old" {
  rule = large_rule(4096)
  var count = Count.new()
  expect count.ask(rule, 0s, 1) == 1
  expect count.ask(rule, 1us, 5000) == 4095
  expect count.ask(rule, 4096s - 1us, 5000) == 0
  expect count.ask(rule, 4096s, 5000) == 1
}

test "a limit over 4096 gives its whole allowance, and frees it at most a little late" {
  limit = each(4097, 20_000)
  rule = large_rule(limit)
  var count = Count.new()
  expect count.ask(rule, 0s, 1) == 1
  expect count.ask(rule, 999ms, 2) == 2
  expect count.ask(rule, 1002ms, limit) == limit - 3
  expect count.ask(rule, 4096s - 1us, limit) == 0
  expect count.ask(rule, 4096s + 1001ms, limit) == 3
  expect count.ask(rule, 4096s + 2003ms, limit) == limit - 3
}

type SmallLimit = Int where 1 <= it <= 8
type SmallExact = Int where 1 <= it <= 4
type PauseInMs = Int where 0 <= it <= 15

test "grouped answers are never over the limit, nor refused long before it" (
  limit: SmallLimit,
  exact: SmallExact,
  pauses: List<PauseInMs>,
) {
  rule = Rule { limit: WindowLimit { n: limit, per: 24ms, exact }, slip_ratio: 0 }
  var count = Count.new(), now = 0, sent_at = List<Int>()
  for pause in pauses {
    now += pause
    if count.ask(rule, 1ms * now, 1) == 1 {
      sent_at.push(now)
      expect sent_at.count(sent => now - sent < 24) <= limit
    } else {
      expect sent_at.count(sent => now - sent < 24 + 24 / exact + 1) >= limit
    }
  }
}

test "a count never has more groups than its memory is reckoned by" (
  limit: SmallLimit,
  exact: SmallExact,
  pauses: List<PauseInMs>,
) {
  rule = Rule { limit: WindowLimit { n: limit, per: 24ms, exact }, slip_ratio: 0 }
  var count = Count.new(), now = 0s
  for pause in pauses {
    now += 1ms * pause
    _ = count.ask(rule, now, 1)
    expect count.window.group_count() <= max_groups(rule.limit)
  }
}

test "a limit over 4096 can need 4097 groups" {
  rule = Rule { limit: WindowLimit { n: 1_000_000, per: 4096h, exact: 4096 }, slip_ratio: 0 }
  var count = Count.new(), most = 0
  for step in 0..20_000 {
    _ = count.ask(rule, (15m + 1ms) * step, 1)
    most = max(most, count.window.group_count())
  }

  expect most == 4097 and max_groups(rule.limit) == 4097
}
