// Keeps one remedy within its fleet-wide limits.

import ./policy { RateLimit, Remedy }

// Why a remedy can't be started yet.
pub type Hold =
  // It's in progress on as many subjects as it may be, until one of them finishes.
  | at_capacity
  | rate_limited(until: Moment)

// The last `memory` starts of a remedy. That's as far back as any rate limit that it has ever had
// looks, since a later policy may bring one back.
pub data StartLog { recent_starts: List<Moment> = [], memory: Int = 0 }

pub type Limiter {
  pub readonly max_at_once: Int?,
  pub readonly rate_limits: List<RateLimit>,
  pub readonly in_progress: Int,
  pub readonly log: StartLog,
  // The starts in the log that it was made with, and then every start that it has allowed.
  pub readonly all_starts: ProofOnly<List<Moment>>,
  // How many of those came from that log.
  pub readonly inherited: ProofOnly<Int>,
}
  claim 0 <= @inherited <= @all_starts.size
  claim every limit in @rate_limits { limit.per > 0s }
  claim every limit in @rate_limits {
    1 <= limit.starts <= @log.memory and is_spaced(@all_starts, limit, first: @inherited)
  }
  claim @log.ends_like(@all_starts)

// The log has the last of these starts, as far back as its memory goes.
pub spec fn StartLog.ends_like(self, starts: [Moment]) -> Bool {
  @recent_starts.size >= min(@memory, starts.size) and every back in 1..=min(@memory, starts.size) {
    @recent_starts[@recent_starts.size - back] == starts[starts.size - back]
  }
}

// From position `first` on, each start comes a whole period after the one that's `limit.starts`
// before it.
pub spec fn is_spaced(starts: [Moment], limit: RateLimit, first: Int) -> Bool {
  limit.starts >= 1 and every at in max(first, limit.starts)..starts.size {
    starts[at] - starts[at - limit.starts] >= limit.per
  }
}

// The last two parameters carry on from an earlier limiter, whose limits may have been different.
pub fn Limiter.new(
  remedy: Remedy,
  in_progress: Int = 0,
  take log: StartLog = StartLog {},
) -> Limiter {
  require remedy.rate_limits.all(limit => limit.starts >= 1 and limit.per > 0s)
  claim result.log.recent_starts == old log.recent_starts and result.log.memory >= old log.memory
  claim result.all_starts == old log.recent_starts and result.inherited == result.all_starts.size

  for limit in remedy.rate_limits { log.memory = max(log.memory, limit.starts) }
  Limiter {
    max_at_once: remedy.max_at_once,
    rate_limits: remedy.rate_limits,
    in_progress,
    all_starts: proof_only(log.recent_starts),
    inherited: proof_only(log.recent_starts.size),
    log,
  }
}

// Counts a start if every limit allows one. Otherwise it changes nothing, and says why not.
pub fn Limiter.try_start(edit self, now: Moment) -> Hold? {
  claim (result is none) == (old self).has_room(now)
  claim if result is some(hold) { @is_held_by(hold, now) }
  claim if result is none {
    @in_progress == old @in_progress + 1 and @all_starts == old @all_starts + [now]
  } else {
    identical(self, old self)
  }

  if @rate_limited_until(now) is some(until) { return :rate_limited(until) }
  if @max_at_once is some(limit) and @in_progress >= limit { return :at_capacity }
  @in_progress += 1
  @all_starts = proof_only(@all_starts + [now])
  @log.recent_starts.push(now)
  if @log.recent_starts.size > @log.memory { _ = @log.recent_starts.remove(0) }
  none
}

pub spec fn Limiter.has_room(self, now: Moment) -> Bool {
  not @is_at_capacity() and not @is_rate_limited(now)
}

spec fn Limiter.is_at_capacity(self) -> Bool {
  @max_at_once is some(limit) and @in_progress >= limit
}

// Each start takes one place under a limit, until a whole period after it.
spec fn Limiter.is_rate_limited(self, now: Moment) -> Bool {
  any limit in @rate_limits { count_within(@all_starts, limit.per, now) >= limit.starts }
}

spec fn count_within(starts: [Moment], period: Duration, now: Moment) -> Int {
  starts.count(start => now - start < period)
}

// The limit that a hold names has really been reached, and `until` is when every rate limit has
// room.
pub spec fn Limiter.is_held_by(self, hold: Hold, now: Moment) -> Bool {
  match hold {
    :at_capacity => @is_at_capacity()
    :rate_limited(until) => @is_rate_limited(now) and every moment: Moment {
      // This leaves out the last moment that there is, since a period may run past it.
      moment + 1us == moment or @is_rate_limited(moment) == (moment < until)
    }
  }
}

// Starts are forgotten by their number and not by their age, so a clock that jumps forward and back
// can't make room for more.
fn Limiter.rate_limited_until(self, now: Moment) -> Moment? {
  var until: Moment? = none
  for limit in @rate_limits {
    start = @log.recent_starts.get(@log.recent_starts.size - limit.starts) else continue
    if now - start < limit.per { until = max(until else now, start + limit.per) }
  }

  until
}

pub fn Limiter.finish(edit self) { @in_progress -= 1 }

// No period, wherever it begins, has more starts than its limit allows, even if the times that the
// limiter was given weren't in order. The starts that it inherited count too, unless they were
// already too close together for this limit.
pub proof fn no_period_is_over_its_limit(limiter: Limiter, limit: RateLimit, from: Moment) {
  require limiter.rate_limits.has(limit)

  spec own = limiter.all_starts[limiter.inherited..]
  spec was_kept = is_spaced(limiter.all_starts[..limiter.inherited], limit, first: 0)
  claim own.count(start => start >= from and start - from < limit.per) <= limit.starts
  claim if was_kept {
    limiter.all_starts.count(start => start >= from and start - from < limit.per) <= limit.starts
  }

  period_fits_in_last_starts(own, limit, from)

  // With the inherited starts spaced too, the whole list is.
  if was_kept { period_fits_in_last_starts(limiter.all_starts, limit, from) }
}

// Each start in the period is either among the last `limit.starts`, or is followed by one of them
// that is later still.
proof fn period_fits_in_last_starts(starts: [Moment], limit: RateLimit, from: Moment) {
  require is_spaced(starts, limit, first: 0)
  claim starts.count(start => start >= from and start - from < limit.per)
    <= starts[max(0, starts.size - limit.starts)..].count(start => start >= from)

  if starts.size > limit.starts {
    period_fits_in_last_starts(starts[..starts.size - 1], limit, from)
  }
}
