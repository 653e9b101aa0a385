// Keeps one remedy within its fleet-wide limits.

import ./policy { RateLimit, Remedy }

// Why a remedy can't be started yet.
pub type Hold =
  // It's in progress on as many subjects as it may be, until one of them finishes.
  | at_capacity
  | rate_limited(until: Moment)

// Even a remedy with no rate limit remembers this many starts, since a later policy may set one.
const least_memory = 1000

// The `memory` starts of a remedy that have the latest times. That's at least as far back as any
// rate limit that it has ever had looks, since a later policy may bring one back.
pub data StartLog { recent_starts: List<Moment> = [], memory: Int = 0 }

pub type Limiter {
  pub readonly max_at_once: Int?,
  pub readonly rate_limits: List<RateLimit>,
  pub readonly in_progress: Int,
  pub readonly log: StartLog,
  // The starts in the log that it was made with, and then every start that it has allowed.
  pub readonly all_starts: ProofOnly<List<Moment>>,
  // How many of those came from that log.
  pub readonly inherited: ProofOnly<Int>,
}
  claim 0 <= @inherited <= @all_starts.size
  claim every limit in @rate_limits {
    1 <= limit.starts <= @log.memory
      and limit.per > 0s
      and is_kept(limit, @all_starts, first: @inherited)
  }
  claim is_in_order(@log.recent_starts) and @log.has_latest_of(@all_starts, @log.memory)
  claim @log.memory >= least_memory

spec fn is_in_order(starts: [Moment]) -> Bool {
  every at, start in starts {
    every earlier in 0..at { starts[earlier] <= start }
  }
}

// The log counts as these starts do, up to `most` of them.
spec fn StartLog.has_latest_of(self, starts: [Moment], most: Int) -> Bool {
  every period: Duration {
    every now: Moment {
      min(most, count_within(@recent_starts, period, now))
        == min(most, count_within(starts, period, now))
    }
  }
}

// Any limit of up to 1,000 that's set later will count as if it had seen this whole history.
pub spec fn StartLog.remembers(self, history: [Moment]) -> Bool { @has_latest_of(history, 1000) }

// No period, wherever it begins, has more starts than the limit allows, unless they all come before
// position `first`.
spec fn is_kept(limit: RateLimit, starts: [Moment], first: Int) -> Bool {
  0 <= first <= starts.size and every from: Moment {
    count_in_period(starts, from, limit.per) <= limit.starts
      or count_in_period(starts[first..], from, limit.per) == 0
  }
}

spec fn count_in_period(starts: [Moment], from: Moment, period: Duration) -> Int {
  starts.count(start => start >= from and start - from < period)
}

// The last two parameters carry on from an earlier limiter, whose limits may have been different.
pub fn Limiter.new(
  remedy: Remedy,
  in_progress: Int = 0,
  take log: StartLog = StartLog {},
) -> Limiter {
  require remedy.rate_limits.all(limit => limit.starts >= 1 and limit.per > 0s)
  claim is_permutation(result.log.recent_starts, old log.recent_starts)
  claim result.log.memory >= old log.memory
  claim result.all_starts == result.log.recent_starts and result.inherited == result.all_starts.size

  // Earlier versions saved the starts in the order that they were allowed.
  log.recent_starts.sort()
  log.memory = max(log.memory, least_memory)
  for limit in remedy.rate_limits { log.memory = max(log.memory, limit.starts) }
  Limiter {
    max_at_once: remedy.max_at_once,
    rate_limits: remedy.rate_limits,
    in_progress,
    all_starts: proof_only(log.recent_starts),
    inherited: proof_only(log.recent_starts.size),
    log,
  }
}

// Returns why the remedy can't be started now, if it can't.
pub fn Limiter.hold(self, now: Moment) -> Hold? {
  claim (result is none) == @has_room(now)
  claim if result is some(hold) { @is_held_by(hold, now) }

  if @rate_limited_until(now) is some(until) { return :rate_limited(until) }
  if @max_at_once is some(limit) and @in_progress >= limit { return :at_capacity }
  none
}

pub fn Limiter.start(edit self, now: Moment) {
  proved require @has_room(now)
  claim @in_progress == old @in_progress + 1 and @all_starts == old @all_starts + [now]

  // The history may go back through any number of earlier policies.
  claim every history: List<Moment> {
    if (old @log).remembers(history) {
      @log.remembers(history + [now]) and every limit in @rate_limits {
        limit.starts > 1000 or count_within(history, limit.per, now) < limit.starts
      }
    }
  }

  @in_progress += 1
  @all_starts = proof_only(@all_starts + [now])
  @log.add(now)
}

// Starts are forgotten by their number and not by their age, so a clock that jumps forward and back
// can't make room for more.
fn StartLog.add(edit self, now: Moment) {
  proved require is_in_order(@recent_starts)
  claim is_in_order(@recent_starts) and @has_latest_of(old @recent_starts + [now], @memory)

  @recent_starts.insert(@recent_starts.partition_point(start => start <= now), now)
  if @recent_starts.size > @memory { _ = @recent_starts.remove(0) }
}

pub spec fn Limiter.has_room(self, now: Moment) -> Bool {
  not @is_at_capacity() and not @is_rate_limited(now)
}

spec fn Limiter.is_at_capacity(self) -> Bool {
  @max_at_once is some(limit) and @in_progress >= limit
}

// Each start takes one place under a limit, until a whole period after it.
spec fn Limiter.is_rate_limited(self, now: Moment) -> Bool {
  any limit in @rate_limits { count_within(@all_starts, limit.per, now) >= limit.starts }
}

spec fn count_within(starts: [Moment], period: Duration, now: Moment) -> Int {
  starts.count(start => now - start < period)
}

// The limit that a hold names has really been reached, and `until` is when every rate limit has
// room.
pub spec fn Limiter.is_held_by(self, hold: Hold, now: Moment) -> Bool {
  match hold {
    :at_capacity => @is_at_capacity()
    :rate_limited(until) => @is_rate_limited(now) and every moment: Moment {
      // This leaves out the last moment that there is, since a period may run past it.
      moment + 1us == moment or @is_rate_limited(moment) == (moment < until)
    }
  }
}

fn Limiter.rate_limited_until(self, now: Moment) -> Moment? {
  claim (result is not none) == @is_rate_limited(now)
  claim if result is some(end) { @is_held_by(:rate_limited(until: end), now) }

  prove every limit in @rate_limits {
    every moment: Moment {
      (count_within(@all_starts, limit.per, moment) >= limit.starts)
        == (@log.recent_starts.get(@log.recent_starts.size - limit.starts) is some(start)
          and moment - start < limit.per)
    }
  } by {
    one_start_decides(@log.recent_starts, limit, moment)
  }

  var until: Moment? = none
  for limit in @rate_limits {
    start = @log.recent_starts.get(@log.recent_starts.size - limit.starts) else continue
    if now - start < limit.per { until = max(until else now, start + limit.per) }
  }

  until
}

pub fn Limiter.finish(edit self) { @in_progress -= 1 }

// With the starts in order, a limit is full just when the earliest that it looks at is in its
// period.
proof fn one_start_decides(starts: [Moment], limit: RateLimit, now: Moment) {
  require is_in_order(starts), limit.starts >= 1
  claim (count_within(starts, limit.per, now) >= limit.starts)
    == (starts.get(starts.size - limit.starts) is some(start) and now - start < limit.per)

  if starts.size > limit.starts { one_start_decides(starts[1..], limit, now) }
}
