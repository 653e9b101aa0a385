// The steps that move an incident on after a symptom or as time passes, and record each cure or
// failure that results.

part of ladder

fn Ladder.add_symptom(edit self, subject: Str, symptom: Str, is_paused: Bool, now: Moment) {
  spec was = (old @incidents).get(subject)

  claim identical(@groups, old @groups)
  claim leaves_others_alone(subject, old self, self)
  claim @incidents.get(subject) is some(open)
    and follows_symptom(was, open, symptom, meets_pause: false, is_paused, now)
  claim blames_only_relapse(subject, old self, self)
  claim if was is some(open) {
    @incidents[subject].earliest_probation() >= open.earliest_probation()
  }

  claim every other: Text {
    identical(@experience.evidence(other), (old @experience).evidence(other))
  }

  claim if was is some(open) and open.phase is :probation(some(attempt), _) and not is_paused {
    @tally(attempt.symptom, attempt.remedy).failures
      == (old self).tally(attempt.symptom, attempt.remedy).failures + 1
  } else {
    @experience.has_same_outcomes(old @experience)
  }

  if not @incidents.has(subject) {
    is_exploring = @experience.add_incident(symptom, @catalog.policy)
    @incidents[subject] = Incident.new(symptom, now, is_exploring, @groups.outages_ended)
  }

  if @incidents[subject].report_symptom(symptom, now, is_paused) is some(relapsed) {
    @experience.add_failure(relapsed, now)
  }
}

fn Ladder.settle_all(edit self, subjects: [Text], now: Moment) {
  proved require are_distinct(subjects)
  claim every subject in subjects { follows_time(subject, old self, self, now, may_start: false) }
  claim conserves_cures(old self, self, now)
  claim every subject: Text {
    if @incidents.has(subject) { (old @incidents).has(subject) }
  }

  claim every subject: Text { @in_progress(subject) == (old self).in_progress(subject) }
  claim blames_nothing_spoiled(old self, self)
  claim every subject in subjects { @is_up_to_date(subject, now) }
  claim keeps_failures(old self, self, now)
  claim credits_only_after_probation(old self, self, now)

  for done, subject in subjects {
    // The second invariant lets each cure be traced to a probation from before this call.
    invariant credits_only_after_probation(old self, self, now)
    invariant every other: Text {
      if @probation_start(other) is not none {
        @incidents.get(other)?.phase == (old @incidents).get(other)?.phase
      }
    }

    invariant keeps_failures(old self, self, now)
    invariant every later in subjects[done..] {
      @incidents.get(later) == (old @incidents).get(later)
    }

    invariant every earlier in subjects[..done] {
      follows_time(earlier, old self, self, now, may_start: false)
    }

    invariant every earlier in subjects[..done] { @is_up_to_date(earlier, now) }

    @settle(subject, now)
  }
}

// Ends a subject's probation, watch or wait if its time is up.
fn Ladder.settle(edit self, subject: Str, now: Moment) {
  claim follows_time(subject, old self, self, now, may_start: false)
  claim learns_nothing_if_spoiled(subject, old self, self)
  claim blames_only_its_trial(subject, old self, self)
  claim @is_up_to_date(subject, now)
  claim leaves_others_alone(subject, old self, self)
  claim credits_what_is_earned(subject, old self, self, now)
  claim learns_what_is_earned(subject, old self, self, now)
  claim conserves_cures(old self, self, now)
  claim keeps_failures(old self, self, now)

  @close_if_cured(subject, now)
  spec before = @incidents.get(subject)

  @apply_pauses(subject, now)
  spec paused = @incidents.get(subject)

  @expire(subject, now)
  proof if before is some(was) and paused is some(noted) {
    pause_then_time(was, noted, @incidents[subject], @catalog, @meets_pause(subject, was, now), now)
  }
}

fn Ladder.close_if_cured(edit self, subject: Str, now: Moment) {
  claim blames_nothing(old self, self)
  claim identical(@groups, old @groups)
  claim leaves_others_alone(subject, old self, self)
  claim credits_what_is_earned(subject, old self, self, now)
  claim learns_what_is_earned(subject, old self, self, now)
  claim conserves_cures(old self, self, now)
  claim if (old self).probation_start(subject) is some(since)
      and now - since >= @catalog.policy.probation {
    not @incidents.has(subject)
  } else {
    identical(self, old self)
  }

  incident = @incidents.get(subject) else return
  if not incident.has_passed(@catalog.policy.probation, now) { return }
  if incident.phase is :probation(some(cure), _) {
    @experience.add_cure(cure, @catalog.policy, now)
  }

  @incidents.swap_remove(subject)
}

// Reports don't call this, so a recovery that the caller notices a little late still counts.
fn Ladder.expire(edit self, subject: Str, now: Moment) {
  claim if (old @incidents).get(subject) is some(was) {
    @incidents.get(subject) is some(open)
      and has_aged(was, open, @catalog, meets_pause: false, now, may_start: false)
  } else {
    not @incidents.has(subject)
  }

  claim identical(@groups, old @groups)
  claim leaves_others_alone(subject, old self, self)
  claim conserves_cures(old self, self, now)

  edit incident = @incidents.get(subject) else return
  if incident.phase is :watching(_, _) {
    if incident.expire_watch(now) is some(failure) { @experience.add_failure(failure, now) }
  } else if may_wait(@catalog, incident)
      and incident.expire_wait(@catalog.policy.wait, now) is some(failure) {
    @experience.add_failure(failure, now)
  }
}

fn may_wait(catalog: Catalog, incident: Incident) -> Bool {
  not catalog.ruled_out(incident.failed).has(waiting)
}
