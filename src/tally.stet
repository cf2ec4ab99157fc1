// Counts one answer to one network, and decides whether to send it again.
import rate_limit { Window, WindowLimit }

pub type SlipRatio = Int where it >= 0

// `limit` says how many full answers may be sent in any one window. Of the rest, one in every
// `slip_ratio` gets a truncated reply, or none does if that's 0.
pub data Rule { limit: WindowLimit, slip_ratio: SlipRatio }

pub type Verdict = send | slip | drop

pub type Tally { window: Window, refused: Int = 0 }

pub fn Tally.new() -> Tally { Tally { window: Window.new() } }

// Pass the same rule on every call. Only an answer that's sent in full uses up the allowance.
pub fn Tally.judge(edit self, rule: Rule, now: MonotonicTime) -> Verdict {
  if @window.try_take(rule.limit, now) is :allowed { return :send }
  @refused += 1
  if rule.slip_ratio > 0 and @refused % rule.slip_ratio == 0 { :slip } else { :drop }
}
