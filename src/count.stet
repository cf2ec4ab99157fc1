// A count remembers how often one answer was sent or refused to one network, and decides whether to
// send it again.
import rate_limit { Window, WindowLimit }
import ./window_facts { group_lifetime }

pub type SlipRatio = Int where it >= 0

// `limit` says how many full answers may be sent in any one window. Of the rest, one in every
// `slip_ratio` gets a truncated reply, or none does if that's 0.
pub data Rule { limit: WindowLimit, slip_ratio: SlipRatio }

pub type Verdict = send | slip | drop

// `sent_at` has the time of every full answer, in microseconds.
pub type Count {
  window: Window,
  refused: Int = 0,
  pub readonly sent_at: ProofOnly<List<Int>> = proof_only([]),
}

// The latest time that the count has been given. It stands in for a time that runs backward.
pub spec fn Count.latest(self) -> Int { @window.last_seen_micros() }

// How many full answers are less than `span` old at `time`.
spec fn sent_within(sent_at: [Int], span: Int, time: Int) -> Int {
  sent_at.count(sent => time - sent < span)
}

// The longest that a full answer may count for. That's one window, and a little more under a limit
// that's too large to keep the time of each answer.
spec fn longest_memory(limit: WindowLimit) -> Int {
  length = limit.per.micros()
  if limit.n <= limit.exact { length } else { length + length / limit.exact + 1000 }
}

// No period of a window's length, wherever it ends, has more full answers than the limit.
pub spec fn is_never_flooded(sent_at: [Int], rule: Rule) -> Bool {
  every end: Int {
    sent_at.count(sent => 0 <= end - sent < rule.limit.per.micros()) <= rule.limit.n
  }
}

// The window never forgets an answer early, and never remembers one for too long.
pub spec fn Count.is_kept_by(self, rule: Rule) -> Bool {
  limit = rule.limit
  @window.is_well_formed(limit) and @window.has_short_groups(limit) and every time: Int {
    if time >= @latest() {
      sent_within(@sent_at, limit.per.micros(), time) <= @window.used_at(limit, time)
        and @window.taken_in_recent_groups(group_lifetime(limit), time)
          <= sent_within(@sent_at, longest_memory(limit), time)
    }
  }
}

// A count remembers its full answers in groups, and never has more of them than this.
pub fn max_groups(limit: WindowLimit) -> Int { min(limit.n, limit.exact + 1) }

// Whether it has at most `exact + 1` groups. rate_limit's claims don't say that it has no more
// groups than answers, so count.tests checks that.
pub spec fn Count.is_small(self, rule: Rule) -> Bool {
  @window.has_few_groups(rule.limit, rule.limit.exact)
}

// Whether `verdict` is right for the count `before` at `now`, and this count has recorded it.
pub spec fn Count.follows(
  self,
  before: Count,
  rule: Rule,
  now: MonotonicTime,
  verdict: Verdict,
) -> Bool {
  time = max(before.latest(), rate_limit.micros_of(now))
  @latest() == time
    and if verdict is :send {
      sent_within(before.sent_at, rule.limit.per.micros(), time) < rule.limit.n
        and @sent_at == before.sent_at + [time]
        and @refused == before.refused
    } else {
      sent_within(before.sent_at, longest_memory(rule.limit), time) >= rule.limit.n
        and @follows_refusal(before, rule, verdict)
    }
}

// Whether `verdict` is right for one more refusal, which has used up none of the allowance.
pub spec fn Count.follows_refusal(self, before: Count, rule: Rule, verdict: Verdict) -> Bool {
  verdict is not :send
    and @sent_at == before.sent_at
    and @refused == before.refused + 1
    and (verdict is :slip) == (rule.slip_ratio != 0 and @refused % rule.slip_ratio == 0)
}

pub fn Count.new() -> Count {
  claim result.sent_at == [] and result.refused == 0
  claim every rule: Rule { result.is_kept_by(rule) and result.is_small(rule) }

  // It has seen no time yet, so it goes by the clock from its first answer.
  claim result.latest() == rate_limit.micros_of(MonotonicTime.distant_past())

  Count { window: Window.new() }
}

// At a million refusals a second, this takes 290,000 years.
pub fn too_many_refusals() -> never { panic("a refused count overflowed") }

// Only an answer that's sent in full uses up the allowance.
pub fn Count.judge(edit self, rule: Rule, now: MonotonicTime) -> Verdict {
  proved require @is_kept_by(rule)
  claim @is_kept_by(rule)
  claim if (old self).is_small(rule) { @is_small(rule) }
  claim @follows(old self, rule, now, result)
  claim if is_never_flooded(old @sent_at, rule) { is_never_flooded(@sent_at, rule) }

  spec before = @window
  decision = @window.try_take(rule.limit, now)
  spec taken = if decision is :allowed { 1 } else { 0 }
  proof window_facts.after_take(before, @window, rule.limit, now, 1, taken)

  // A refusal is deserved: all that counts against the limit is in groups that began lately, and
  // their answers are within `longest_memory`.
  proof rate_limit.used_within_recent_groups(before, rule.limit, rate_limit.micros_of(now))
  prove group_lifetime(rule.limit) <= longest_memory(rule.limit)

  if decision is :allowed {
    @sent_at = proof_only(@sent_at + [@latest()])
    return :send
  }

  @refuse(rule)
}

// Counts a refusal, whether it's the limit's or the budget's.
pub fn Count.refuse(edit self, rule: Rule) -> Verdict {
  claim @follows_refusal(old self, rule, result) and identical(@window, old @window)

  @refused = @refused.checked_add(1) else too_many_refusals()
  if rule.slip_ratio > 0 and @refused % rule.slip_ratio == 0 { :slip } else { :drop }
}
