// One subject's way from a symptom to a cure. It knows nothing of other subjects, or of how a
// remedy is chosen.

part incident_versions

import bytes { Bytes }

import ./join_times { JoinTimes }
import ./policy { waiting }

// Tells the caller to apply a remedy, and then to report that it has finished.
pub data Order {
  subject: Text,
  // Tells this order from all the others that the ladder has given.
  id: Int,
  symptom: Text,
  remedy: Text,
  // How long the subject is given to recover once the remedy has finished.
  watch: Duration,
  started_at: Moment,
}

// A remedy that has had its chance, with what there is to learn from it.
pub data Attempt {
  symptom: Text,
  remedy: Text,
  failed_before: List<Text>,
  // From the start of the remedy until the subject recovered, or the watch ended.
  downtime: Duration,
  // Is false for a wait that the ladder didn't ask for, which is only tallied. An order may cut
  // such a wait short, so its cures are seen far more often than its failures.
  is_evidence: Bool = true,
} where downtime >= 0s

pub type Phase =
  // The subject is unhealthy and nothing is being done, which is also how waiting is tried.
  | idle(since: Moment)
  | applying(order: Order, is_healthy: Bool)
  | watching(order: Order, since: Moment)
  // There's no attempt to credit if the remedy was spoiled, or if the subject recovered by itself
  // after waiting was ruled out.
  | probation(attempt: Attempt?, since: Moment)

pub type Incident {
  pub readonly opened_at: Moment,
  // The latest time that has come with a symptom, a recovery or a finish. A probation runs from
  // this, since reports may arrive out of order.
  pub readonly latest_report: Moment,
  // It tries the cheapest remedy first, whatever the plan says.
  pub readonly is_exploring: Bool,
  // The one that was reported last.
  pub readonly symptom: Text,
  // It also lists what they covered under an earlier policy, if a later one stopped saying so, and
  // waiting if a pause has ruled that out.
  pub readonly failed: List<Text>,
  pub readonly phase: Phase,
  // What the remedy that's being tried covered under an earlier policy, if a later one stopped
  // saying so. These join `failed` if that remedy does.
  pub readonly once_covered: List<Text> = [],
  // The symptom for which the advice was first to wait, since the subject was last left idle.
  pub readonly told_to_wait_for: Text? = none,
  // The last order's remedy met a pause while it was under way, so its outcome shows nothing. This
  // stays set until the next order, but has no effect once that remedy is no longer under way.
  pub readonly is_spoiled: Bool = false,
  // How many outages, of any group, had ended when this incident opened or last looked for pauses.
  pub readonly outages_seen: Size = 0,
  // The groups that the subject joined while its last order's remedy was under way, even those that
  // it has left since. Each has the time that it last became a member, or the order's if that's
  // later.
  pub readonly joins: JoinTimes = JoinTimes([]),
}
  claim if @phase is :probation(_, since) { since <= @latest_report }
  // No failure is forgotten.
  claim every method {
    every remedy in old @failed { @failed.has(remedy) }
  }
  claim every method {
    @opened_at == old @opened_at and @is_exploring == old @is_exploring
  }
  // Neither a report nor the passing of time starts or ends a remedy.
  claim every method except [start, finish] { @order() == (old self).order() }

pub fn Incident.new(
  symptom: Str,
  now: Moment,
  is_exploring: Bool = false,
  outages_seen: Size = 0,
) -> Incident {
  Incident {
    opened_at: now,
    latest_report: now,
    is_exploring,
    symptom,
    failed: [],
    phase: :idle(since: now),
    outages_seen,
  }
}

// Returns the order that's in progress, if there is one.
pub fn Incident.order(self) -> Order? {
  if @phase is :applying(order, _) { order } else { none }
}

pub fn Incident.is_applying(self, remedy: Str) -> Bool {
  @phase is :applying(order, _) and order.remedy == remedy
}

// No recovery has been reported since the last symptom.
pub fn Incident.is_ill(self) -> Bool { @phase is :idle(_) | :applying(_, false) | :watching(_, _) }

// A remedy is in progress or being watched.
pub fn Incident.has_remedy_under_way(self) -> Bool { @phase is :applying(_, _) | :watching(_, _) }

// Returns what will count as failed if the remedy that's being tried fails.
pub fn Incident.at_stake(self) -> List<Text> {
  claim result == @stakes()

  match @phase {
    :applying(_, _) | :watching(_, _) if @is_spoiled => []
    :applying(order, _) | :watching(order, _) => [order.remedy] + @once_covered
    :probation(some(attempt), _) => [attempt.remedy] + @once_covered
    :idle(_) | :probation(none, _) => []
  }
}

pub spec fn Incident.stakes(self) -> [Text] {
  match @phase {
    :applying(_, _) | :watching(_, _) if @is_spoiled => []
    :applying(order, _) | :watching(order, _) => [order.remedy] + @once_covered
    :probation(some(attempt), _) => [attempt.remedy] + @once_covered
    :idle(_) | :probation(none, _) => []
  }
}

// Remembers what the failed remedies, and the one that's being tried, used to cover.
pub fn Incident.remember_covered(edit self, by_failed: [Text], by_trial: [Text]) {
  @failed.extend(by_failed)
  @once_covered.extend(by_trial)
}

pub fn Incident.tell_to_wait(edit self) {
  if @told_to_wait_for is none { @told_to_wait_for = @symptom }
}

// A wait is credited or blamed under this symptom.
pub spec fn Incident.wait_symptom(self) -> Text { @told_to_wait_for else @symptom }

// A call that's dated before the order can't show that its remedy met a pause.
pub fn Incident.not_before_order(self, now: Moment) -> Moment {
  if @phase is :applying(order, _) | :watching(order, _) { max(now, order.started_at) } else { now }
}

// The subject has been paused at some point in its present phase.
pub fn Incident.feel_pause(edit self) {
  if @has_remedy_under_way() { @is_spoiled = true }
  if @is_ill() { @failed.push_unique(waiting) }
}

pub fn Incident.note_outages_seen(edit self, outages_ended: Size) { @outages_seen = outages_ended }

// A restore may bring back one of the group's pauses, which mustn't count if it was over by now.
pub fn Incident.note_join(edit self, group: Str, now: Moment) {
  claim identical(self, Incident { ..old self, joins: @joins })

  if @has_remedy_under_way() { @joins.set(group, @not_before_order(now)) }
}

// Ends a wait or a watch with no outcome, even if its time is up.
pub fn Incident.cut_short(edit self, now: Moment) {
  proved require @phase is :idle(_) | :watching(_, _)

  @end_trial(now)
}

pub fn Incident.start(edit self, take order: Order) {
  proved require @phase is :idle(_)

  @phase = :applying(order, is_healthy: false)
  @is_spoiled = false
  @joins.clear()
}

// Probation can't begin any sooner than this, since a remedy that's still running could be hiding
// the symptom.
pub fn Incident.finish(edit self, now: Moment) {
  :applying(order, is_healthy) = @phase else return
  @latest_report = max(@latest_report, now)
  @phase = if is_healthy {
    :probation(attempt: @attempt_at(order, now), since: @latest_report)
  } else {
    :watching(order, since: now)
  }
}

// Returns the attempt that failed, if this is a relapse outside a pause.
pub fn Incident.report_symptom(
  edit self,
  symptom: Str,
  now: Moment,
  is_paused: Bool = false,
) -> Attempt? {
  claim @phase is not :probation(_, _)
  claim result
    == if old @phase is :probation(attempt, _) and not is_paused { attempt } else { none }
  claim if result is some(attempt) { @failed.has(attempt.remedy) }

  @symptom = symptom
  @latest_report = max(@latest_report, now)
  if is_paused { @failed.push_unique(waiting) }
  match copy @phase {
    :idle(_) | :watching(_, _) => {}
    :applying(order, _) => @phase = :applying(order, is_healthy: false)
    :probation(_, _) if is_paused => @end_trial(now)
    :probation(attempt, _) => {
      @fail_trial(now)
      return attempt
    }
  }

  none
}

// `wait` is how long a wait lasts, or none if waiting is ruled out. The downtime stops at the end
// of the wait or the watch, or one wrong date could make a good remedy look too slow to try.
pub fn Incident.report_recovery(edit self, wait: Duration?, now: Moment) {
  @latest_report = max(@latest_report, now)
  match @phase {
    :idle(since) => {
      attempt = wait.map(length => @attempt_at_waiting(min(elapsed(since, now), length)))
      @phase = :probation(attempt, since: @latest_report)
    }
    :applying(order, _) => @phase = :applying(order, is_healthy: true)
    :watching(order, since) => {
      attempt = @attempt_at(order, min(now, since + order.watch))
      @phase = :probation(attempt, since: @latest_report)
    }
    :probation(_, _) => {}
  }
}

// Ends a watch that has run out, and returns the attempt that failed unless it was spoiled.
pub fn Incident.expire_watch(edit self, now: Moment) -> Attempt? {
  claim (result is not none)
    == (old @phase is :watching(order, since)
      and now - since >= order.watch
      and not old @is_spoiled)
  claim if result is some(attempt) { @failed.has(attempt.remedy) }

  :watching(order, since) = @phase else return none
  if now - since < order.watch { return none }
  attempt = @attempt_at(order, since + order.watch)
  @fail_trial(now)
  attempt
}

// Gives up on waiting if the subject has been left alone for the whole wait, and returns the
// attempt that failed. Call it only while waiting hasn't been ruled out.
pub fn Incident.expire_wait(edit self, wait: Duration, now: Moment) -> Attempt? {
  :idle(since) = @phase else return none
  if now - since < wait { return none }
  var attempt = @attempt_at_waiting(wait)

  // A wait of no length is never asked for, and no poll can cut it short.
  if wait == 0s { attempt.is_evidence = true }
  @failed.push(waiting)
  attempt
}

// Whatever is reported later, no cure comes until a whole probation after this.
pub spec fn Incident.earliest_probation(self) -> Moment {
  if @phase is :probation(_, since) { since } else { @latest_report }
}

pub fn Incident.has_passed(self, probation: Duration, now: Moment) -> Bool {
  @phase is :probation(_, since) and now - since >= probation
}

// Says that a symptom with this date is from before the recovery that's on probation. There's a
// limit to that, or a recovery that's dated far in the future would hide every symptom until then.
pub fn Incident.is_stale(self, probation: Duration, dated: Moment) -> Bool {
  @phase is :probation(_, since) and dated < since and since - dated < probation
}

fn Incident.fail_trial(edit self, now: Moment) {
  proved require @order() is none

  @failed.append(@at_stake())
  @end_trial(now)
}

fn Incident.end_trial(edit self, now: Moment) {
  proved require @order() is none

  @once_covered.clear()
  @told_to_wait_for = none
  @phase = :idle(since: now)
}

fn Incident.attempt_at(self, order: Order, end: Moment) -> Attempt? {
  if @is_spoiled { return none }
  Attempt {
    symptom: order.symptom,
    remedy: order.remedy,
    failed_before: @failed,
    downtime: elapsed(order.started_at, end),
  }
}

fn Incident.attempt_at_waiting(self, downtime: Duration) -> Attempt {
  Attempt {
    symptom: @told_to_wait_for else @symptom,
    remedy: waiting,
    failed_before: @failed,
    downtime,
    is_evidence: @told_to_wait_for is not none,
  }
}

// The caller's clock may have been set back in between.
fn elapsed(start: Moment, end: Moment) -> Duration { max(end - start, 0s) }
