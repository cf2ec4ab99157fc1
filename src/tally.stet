// Counts one answer to one network, and decides whether to send it again.
import rate_limit { Window, WindowLimit }

// `limit` says how many full answers may be sent in any one window.
pub data Rule { limit: WindowLimit }

pub type Verdict = send | drop

pub type Tally { window: Window }

pub fn Tally.new() -> Tally { Tally { window: Window.new() } }

// Pass the same rule on every call. Only an answer that's sent uses up the allowance.
pub fn Tally.judge(edit self, rule: Rule, now: MonotonicTime) -> Verdict {
  if @window.try_take(rule.limit, now) is :allowed { :send } else { :drop }
}
