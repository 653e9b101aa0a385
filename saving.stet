// What a save holds, how a ladder is rebuilt from one under any policy, and the proof that the
// rules carry over.

part of ladder

// Remedies are saved by name, so that the policy can change in between.
data Saved {
  incidents: Map<Text, Incident>,
  experience: Experience,
  recent_starts: Map<Text, List<Moment>>,
  orders_given: Size,
  // The first version's saves lack the fields from here on.
  covers: Covers = Map(),
  start_memories: Map<Text, Int> = Map(),
  groups: Groups = Groups.new(),
}

// This has a save say which version its incidents are.
Saved is Bytes { is_saved = true }

fn Saved.start_log(self, remedy: Str) -> StartLog {
  StartLog {
    recent_starts: @recent_starts.get(remedy) else [],
    memory: @start_memories.get(remedy) else 0,
  }
}

fn Saved.start_logs_outside(self, catalog: Catalog) -> Map<Text, StartLog> {
  claim every remedy: Text {
    result.get(remedy)
      == if @recent_starts.has(remedy) and catalog.position(remedy) is none {
        some(@start_log(remedy))
      } else {
        none
      }
  }

  var logs = Map<Text, StartLog>()
  for remedy, _ in @recent_starts {
    if catalog.position(remedy) is none { logs[remedy] = @start_log(remedy) }
  }

  logs
}

fn Saved.add_start_log(edit self, remedy: Str, log: StartLog) {
  @recent_starts[remedy] = log.recent_starts
  @start_memories[remedy] = log.memory
}

fn Ladder.snapshot(self) -> Saved {
  claim result.describes(self)

  var state = Saved {
    incidents: copy @incidents,
    experience: copy @experience,
    recent_starts: Map(),
    orders_given: @orders_given,
    covers: copy @catalog.directly_covered,
    groups: copy @groups,
  }

  for remedy, log in @dropped_logs {
    invariant every name, _ in state.start_memories { state.recent_starts.has(name) }
    invariant every name: Text {
      state.start_log(name)
        == if _rest.has(name) { StartLog {} } else { @dropped_logs.get(name) else StartLog {} }
    }

    state.add_start_log(remedy, log)
  }

  for at, remedy in @catalog.remedies {
    invariant every name, _ in state.start_memories { state.recent_starts.has(name) }
    invariant every name: Text {
      state.start_log(name)
        == if @catalog.position(name) is some(done) and done < at {
          @limiters[done].log
        } else {
          @dropped_logs.get(name) else StartLog {}
        }
    }

    state.add_start_log(remedy.name, @limiters[at].log)
  }

  prove state.incidents == @incidents
  prove state.covers == @catalog.directly_covered
  prove every remedy: Text { state.start_log(remedy) == @start_log(remedy) }
  prove state.experience.is_same_as(@experience)
  state
}

fn Ladder.resume(take catalog: Catalog, take state: Saved) -> Ladder {
  claim identical(result.catalog, old catalog)
  claim every before: Ladder {
    if (old state).describes(before) { carries_on(before, result) }
  }

  apply_new_grace(edit state.incidents, state.groups, catalog.policy.grace)
  spec graced = state.incidents

  carry_over_all(edit state.incidents, state.covers, catalog)
  prove every before: Ladder {
    every subject, was in before.incidents {
      if (old state).describes(before) {
        state.incidents.get(subject) is some(open)
          and is_restored(subject, was, open, before.catalog, catalog, state.groups)
      }
    }
  } by {
    prove (old state).incidents.get(subject) == was
    prove follows_grace(subject, was, graced[subject], state.groups, catalog.policy.grace)
    prove is_carried_over(graced[subject], state.incidents[subject], state.covers, catalog)
    grace_then_covers(
      subject,
      was,
      graced[subject],
      state.incidents[subject],
      state.covers,
      before.catalog,
      catalog,
      state.groups,
    )
  }

  limiters = catalog.remedies.map(remedy => {
    in_progress = state.incidents.count((_, incident) => incident.is_applying(remedy.name))
    Limiter.new(remedy, in_progress, state.start_log(remedy.name))
  })

  dropped_logs = state.start_logs_outside(catalog)
  Saved { incidents, groups, experience, orders_given, .. } = take state
  Ladder { catalog, limiters, dropped_logs, incidents, groups, experience, orders_given }
}

fn carry_over_all(edit incidents: Map<Text, Incident>, earlier: Covers, catalog: Catalog) {
  claim every subject: Text { incidents.has(subject) == (old incidents).has(subject) }
  claim every subject, was in old incidents {
    is_carried_over(was, incidents[subject], earlier, catalog)
  }

  if earlier == catalog.directly_covered {
    prove every _, open in incidents { is_carried_over(open, open, earlier, catalog) } by {
      nothing_to_carry_over(open, earlier, catalog)
    }

    return
  }

  for _, edit incident in incidents { carry_over(edit incident, earlier, catalog) }
}

// Has an incident remember what the earlier covers ruled out, where the catalog's don't.
fn carry_over(edit incident: Incident, earlier: Covers, catalog: Catalog) {
  claim is_carried_over(old incident, incident, earlier, catalog)

  incident.remember_covered(
    by_failed: catalog.no_longer_ruled_out(incident.failed, earlier),
    by_trial: catalog.no_longer_ruled_out(incident.at_stake(), earlier),
  )

  proof covers_as_much(catalog, catalog, (old incident).failed, incident.failed)
  proof covers_as_much(catalog, catalog, (old incident).stakes(), incident.stakes())
}

pub proof fn restoring_carries_on(ladder: Ladder, policy: Policy) {
  claim if Ladder.restore(policy, ladder.save()) returns restored { carries_on(ladder, restored) }
}

pub proof fn restoring_keeps_spoiled(before: Ladder, after: Ladder) {
  require carries_on(before, after), before.hears_of_outages()
  claim after.hears_of_outages()
  claim every subject: Text {
    after.is_spoiled(subject)
      == (before.is_spoiled(subject)
        or before.incidents.get(subject) is some(was)
          and is_spoiled_by_grace(subject, was, after.groups, after.catalog.policy.grace))
  }
}

pub proof fn restoring_counts_the_ill(before: Ladder, after: Ladder) {
  require carries_on(before, after), before.counts_the_ill()
  claim after.counts_the_ill()
}

// Under any policy, a restore keeps enough of a remedy's starts for a later limit to count.
pub proof fn restoring_remembers_starts(
  before: Ladder,
  after: Ladder,
  remedy: Text,
  history: [Moment],
) {
  require carries_on(before, after), before.start_log(remedy).remembers(history)
  claim after.start_log(remedy).remembers(history)

  order_does_not_matter(before.start_log(remedy), after.start_log(remedy), history)
}

proof fn order_does_not_matter(before: StartLog, after: StartLog, history: [Moment]) {
  require is_permutation(after.recent_starts, before.recent_starts), before.remembers(history)
  claim after.remembers(history)
}

spec fn carries_on(before: Ladder, after: Ladder) -> Bool {
  after.orders_given == before.orders_given
    and after.groups.is_same_as(before.groups)
    and after.experience.is_same_as(before.experience)
    and (every remedy: Text {
      keeps_starts(before.start_log(remedy), after.start_log(remedy))
    })
    and (every limiter in after.limiters {
      limiter.all_starts == limiter.log.recent_starts
        and limiter.inherited == limiter.all_starts.size
    })
    and (every subject: Text {
      after.incidents.has(subject) == before.incidents.has(subject)
    })
    and every subject, was in before.incidents {
      after.incidents.get(subject) is some(open)
        and is_restored(subject, was, open, before.catalog, after.catalog, after.groups)
    }
}

// A restore does no more to an incident than a pause that it brings back can.
spec fn is_restored(
  subject: Str,
  was: Incident,
  open: Incident,
  before: Catalog,
  after: Catalog,
  groups: Groups,
) -> Bool {
  any graced: Incident {
    follows_grace(subject, was, graced, groups, after.policy.grace)
      and is_same_incident(graced, open, before, after)
  }
}

// This also finds the starts of a remedy that the policy lacks.
spec fn Ladder.start_log(self, remedy: Str) -> StartLog {
  if @catalog.position(remedy) is some(at) {
    @limiters[at].log
  } else {
    @dropped_logs.get(remedy) else StartLog {}
  }
}

spec fn keeps_starts(before: StartLog, after: StartLog) -> Bool {
  is_permutation(after.recent_starts, before.recent_starts) and after.memory >= before.memory
}

spec fn is_same_incident(was: Incident, open: Incident, before: Catalog, after: Catalog) -> Bool {
  opaque

  open.phase == was.phase
    and open.symptom == was.symptom
    and open.opened_at == was.opened_at
    and open.latest_report == was.latest_report
    and open.is_exploring == was.is_exploring
    and open.told_to_wait_for == was.told_to_wait_for
    and open.is_spoiled == was.is_spoiled
    and open.outages_seen == was.outages_seen
    and open.joins == was.joins
    and rules_out_the_same(was.failed, open.failed, before, after)
    and rules_out_the_same(was.stakes(), open.stakes(), before, after)
    and if was.stakes().is_empty() { open.once_covered == was.once_covered } else { true }
}

// All that was ruled out still is, and nothing else has been added to the failures.
spec fn rules_out_the_same(was: [Text], failed: [Text], before: Catalog, after: Catalog) -> Bool {
  every name: Text {
    (if was.has(name) { failed.has(name) } else { true })
      and if before.is_covered(name, was) {
        after.is_covered(name, failed)
      } else {
        not failed.has(name)
      }
  }
}

spec fn Saved.describes(self, ladder: Ladder) -> Bool {
  @incidents == ladder.incidents
    and @experience.is_same_as(ladder.experience)
    and @groups.is_same_as(ladder.groups)
    and @orders_given == ladder.orders_given
    and @covers == ladder.catalog.directly_covered
    and (every remedy, _ in @start_memories { @recent_starts.has(remedy) })
    and every remedy: Text { @start_log(remedy) == ladder.start_log(remedy) }
}

// A restore has only the earlier catalog's covers, so this speaks of any catalog that has them.
spec fn is_carried_over(was: Incident, open: Incident, earlier: Covers, after: Catalog) -> Bool {
  every before: Catalog {
    if before.directly_covered == earlier { is_same_incident(was, open, before, after) }
  }
}

proof fn grace_then_covers(
  subject: Text,
  was: Incident,
  graced: Incident,
  open: Incident,
  earlier: Covers,
  before: Catalog,
  after: Catalog,
  groups: Groups,
) {
  require follows_grace(subject, was, graced, groups, after.policy.grace)
  require is_carried_over(graced, open, earlier, after), before.directly_covered == earlier
  claim is_restored(subject, was, open, before, after, groups)
}

proof fn nothing_to_carry_over(open: Incident, earlier: Covers, after: Catalog) {
  require earlier == after.directly_covered
  claim is_carried_over(open, open, earlier, after)

  prove every before: Catalog {
    if before.directly_covered == earlier { is_same_incident(open, open, before, after) }
  } by {
    covers_as_much(before, after, open.failed, open.failed)
    covers_as_much(before, after, open.stakes(), open.stakes())
  }
}
