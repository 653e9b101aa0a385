import ../tests/helpers { at }

fn limited(take rate_limits: List<RateLimit>, max_at_once: Int? = none) -> Limiter {
  Limiter.new(Remedy { name: "restart", cost: 1.0, max_at_once, rate_limits })
}

// Counts a start if every limit allows one, as a ladder does.
fn Limiter.try_start(edit self, now: Moment) -> Hold? {
  if @hold(now) is some(hold) { return hold }
  @start(now)
  none
}

test "finishing makes room for one more" {
  var limiter = limited([], max_at_once: 2)
  expect limiter.try_start(at(0s)) is none and limiter.try_start(at(0s)) is none
  expect limiter.try_start(at(24h)) == :at_capacity
  limiter.finish()
  expect limiter.try_start(at(24h)) is none
  expect limiter.try_start(at(24h)) == :at_capacity
}

test "a hold lasts until the last rate limit has room, whatever has finished" {
  var limiter = limited([RateLimit { starts: 2, per: 1h }, RateLimit { starts: 1, per: 1m }])
  expect limiter.try_start(at(0s)) is none
  limiter.finish()
  expect limiter.try_start(at(1m - 1us)) == :rate_limited(until: at(1m))
  expect limiter.try_start(at(1m)) is none
  expect limiter.try_start(at(1m)) == :rate_limited(until: at(1h))
  expect limiter.try_start(at(1h)) is none
  expect limiter.log.recent_starts == [at(0s), at(1m), at(1h)]
}

test "a clock that jumps forward and back makes no room" {
  var limiter = limited([RateLimit { starts: 1, per: 1h }])
  expect limiter.try_start(at(0s)) is none and limiter.try_start(at(24h)) is none
  expect limiter.try_start(at(1m)) == :rate_limited(until: at(25h))
}

test "an inherited log may be in any order" {
  rate_limits: List<RateLimit> = [RateLimit { starts: 2, per: 1h }]
  log = StartLog { recent_starts: [at(1000h), at(0s)], memory: 2 }
  var limiter = Limiter.new(Remedy { name: "restart", cost: 1.0, rate_limits }, log: log)
  expect limiter.try_start(at(1m)) == :rate_limited(until: at(1h))
  expect limiter.try_start(at(1h)) is none
}

type Few = Int where 1 <= it <= 4
type Gap = Int where 0 <= it <= 6

test "a start is allowed exactly when the last period has room" (starts: Few, gaps: List<Gap>) {
  var limiter = limited([RateLimit { starts, per: 10s }]), allowed = List<Moment>(), now = at(0s)
  for gap in gaps {
    now += gap * 1s
    has_room = allowed.count(start => now - start < 10s) < starts
    expect (limiter.try_start(now) is none) == has_room
    if has_room { allowed.push(now) }
  }
}

type Second = Int where 0 <= it <= 60

// A start that's dated later than `now` takes a place too.
fn is_full(limits: [RateLimit], allowed: [Moment], now: Moment) -> Bool {
  limits.any(limit => allowed.count(start => now - start < limit.per) >= limit.starts)
}

test "with times in any order, a hold lasts just while a limit is full" (
  short: Few,
  long: Few,
  seconds: List<Second>,
) {
  limits: List<RateLimit> = [
    RateLimit { starts: short, per: 3s },
    RateLimit { starts: long, per: 10s },
  ]

  var limiter = limited(limits), allowed = List<Moment>()
  for second in seconds {
    now = at(second * 1s)
    hold = limiter.try_start(now)
    expect (hold is not none) == is_full(limits, allowed, now)
    if hold is some(:rate_limited(until)) {
      expect is_full(limits, allowed, until - 1us) and not is_full(limits, allowed, until)
    } else {
      allowed.push(now)
    }
  }
}
