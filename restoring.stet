// What a ladder keeps when it's saved and then restored under any policy. None of this is compiled.

part of ladder

pub proof fn restoring_carries_on(ladder: Ladder, policy: Policy) {
  claim if Ladder.restore(policy, ladder.save()) returns restored { carries_on(ladder, restored) }
}

spec fn carries_on(before: Ladder, after: Ladder) -> Bool {
  after.orders_given == before.orders_given
    and after.experience.is_same_as(before.experience)
    and (every remedy: Text {
      keeps_starts(before.start_log(remedy), after.start_log(remedy))
    })
    and (every limiter in after.limiters {
      limiter.all_starts == limiter.log.recent_starts
        and limiter.inherited == limiter.all_starts.size
    })
    and (every subject: Text {
      after.incidents.has(subject) == before.incidents.has(subject)
    })
    and every subject, was in before.incidents {
      after.incidents.get(subject) is some(open)
        and is_same_incident(was, open, before.catalog, after.catalog)
    }
}

// This also finds the starts of a remedy that the policy lacks.
spec fn Ladder.start_log(self, remedy: Str) -> StartLog {
  if @catalog.position(remedy) is some(at) {
    @limiters[at].log
  } else {
    @dropped_logs.get(remedy) else StartLog {}
  }
}

spec fn keeps_starts(before: StartLog, after: StartLog) -> Bool {
  after.recent_starts == before.recent_starts and after.memory >= before.memory
}

spec fn is_same_incident(was: Incident, open: Incident, before: Catalog, after: Catalog) -> Bool {
  opaque

  open.phase == was.phase
    and open.symptom == was.symptom
    and open.opened_at == was.opened_at
    and open.is_exploring == was.is_exploring
    and rules_out_the_same(was.failed, open.failed, before, after)
    and rules_out_the_same(was.stakes(), open.stakes(), before, after)
    and if was.stakes().is_empty() { open.once_covered == was.once_covered } else { true }
}

// All that was ruled out still is, and nothing else has been added to the failures.
spec fn rules_out_the_same(was: [Text], failed: [Text], before: Catalog, after: Catalog) -> Bool {
  every name: Text {
    (if was.has(name) { failed.has(name) } else { true })
      and if before.is_covered(name, was) {
        after.is_covered(name, failed)
      } else {
        not failed.has(name)
      }
  }
}

spec fn Saved.describes(self, ladder: Ladder) -> Bool {
  @incidents == ladder.incidents
    and @experience.is_same_as(ladder.experience)
    and @orders_given == ladder.orders_given
    and @covers == ladder.catalog.directly_covered
    and (every remedy, _ in @start_memories { @recent_starts.has(remedy) })
    and every remedy: Text { @start_log(remedy) == ladder.start_log(remedy) }
}

// A restore has only the earlier catalog's covers, so this speaks of any catalog that has them.
spec fn is_carried_over(was: Incident, open: Incident, earlier: Covers, after: Catalog) -> Bool {
  every before: Catalog {
    if before.directly_covered == earlier { is_same_incident(was, open, before, after) }
  }
}

proof fn nothing_to_carry_over(open: Incident, earlier: Covers, after: Catalog) {
  require earlier == after.directly_covered
  claim is_carried_over(open, open, earlier, after)

  prove every before: Catalog {
    if before.directly_covered == earlier { is_same_incident(open, open, before, after) }
  } by {
    covers_as_much(before, after, open.failed, open.failed)
    covers_as_much(before, after, open.stakes(), open.stakes())
  }
}
