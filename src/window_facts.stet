// Gathers what rate_limit proves of a sliding window, in the form that counts and spending need.
//
// A window remembers what's taken from it in groups. A take that comes soon after the latest group
// began may join that group, and then the whole group counts for a little longer.
import rate_limit { Window, WindowLimit }

// The longest that a group counts for, from when it began, in microseconds.
pub spec fn group_lifetime(limit: WindowLimit) -> Int {
  limit.per.micros() + rate_limit.merge_interval(limit)
}

// `window` is `before`, once it's been asked for `asked` at `now` and has granted `taken`.
pub proof fn after_take(
  before: Window,
  window: Window,
  limit: WindowLimit,
  now: MonotonicTime,
  asked: Int,
  taken: Int,
) {
  require before.is_well_formed(limit) and before.has_short_groups(limit)
  require asked <= 0x7fff_ffff and window.is_after_take(before, limit, now, asked)
  require taken
    == if 0 < asked <= before.available_at(limit, rate_limit.micros_of(now)) { asked } else { 0 }

  // It's fit for the next take, and its time never runs backward.
  claim {
    latest = max(before.last_seen_micros(), rate_limit.micros_of(now))
    window.is_well_formed(limit) and window.last_seen_micros() == latest
  } by {
    rate_limit.take_keeps_well_formed(before, window, limit, now, asked)
  }

  // Its memory stays bounded.
  claim if before.has_few_groups(limit, limit.exact) {
    window.has_few_groups(limit, limit.exact)
  } by {
    rate_limit.take_keeps_few_groups(before, window, limit, now, asked, limit.exact)
  }

  // Nothing is forgotten early: what's taken counts for a whole window.
  claim every time: Int {
    window.has_counted_take(before, limit, rate_limit.micros_of(now), taken, time)
  } by {
    rate_limit.take_counts_once(before, window, limit, now, asked, time)
  }

  // Nothing is remembered for too long: the groups stay short, and those that still count have
  // gained no more than what's taken.
  spec lifetime = group_lifetime(limit)
  claim window.has_short_groups(limit) by {
    rate_limit.take_merges_only_nearby(before, window, limit, now, asked, lifetime, 0)
  }

  claim every time: Int {
    gain = if time - window.last_seen_micros() < lifetime { taken } else { 0 }
    window.taken_in_recent_groups(lifetime, time)
      <= before.taken_in_recent_groups(lifetime, time) + gain
  } by {
    rate_limit.take_merges_only_nearby(before, window, limit, now, asked, lifetime, time)
  }
}
