// The steps that work out a subject's advice, and give its order.

part of ladder

// All that a ranking depends on in an incident.
data Situation { symptom: Text, failed: List<Text>, is_exploring: Bool }

// These go stale once anything is learned, so they're kept for just one call.
type Rankings = Map<Situation, planner.Ranking>

fn rank(catalog: Catalog, experience: Experience, situation: Situation) -> planner.Ranking {
  if situation.is_exploring { return planner.rank_to_explore(catalog) }
  planner.rank(catalog, experience.evidence(situation.symptom), situation.failed)
}

fn Ladder.advise_all(edit self, subjects: [Text], now: Moment) -> List<(Text, Advice)> {
  proved require are_distinct(subjects)
  claim every (subject, given) in result { proposes_best_remedy(given, subject, self) }
  claim result.size == subjects.size and every at, subject in subjects { result[at].0 == subject }
  claim only_orders_or_tells_to_wait(old self, self)
  claim conserves_cures(old self, self, now)
  claim every (subject, given) in result { respects_failures(given, subject, self) }
  claim every (subject, given) in result { respects_pause(given, subject, self, now) }
  claim every (subject, given) in result { is_justified(given, subject, self, now) }
  claim every (subject, given) in result { is_only_order(given, subject, old self, self) }
  claim every at, remedy in @catalog.remedies {
    @limiters[at].all_starts
      == (old @limiters)[at].all_starts
        + result.filter(each => each.1.starts(remedy.name)).map(_ => now)
  }

  var rankings = Rankings(), advice = List<(Text, Advice)>()
  for done, subject in subjects {
    // The shared rankings stay right, since giving advice teaches the ladder nothing.
    invariant are_fresh(rankings, @catalog, @experience)
    invariant advice.size == done and every at in 0..done { advice[at].0 == subjects[at] }
    invariant every (earlier, given) in advice { proposes_best_remedy(given, earlier, self) }
    invariant only_orders_or_tells_to_wait(old self, self)
    invariant every later in subjects[done..] {
      @incidents.get(later) == (old @incidents).get(later)
    }

    invariant every (earlier, given) in advice { respects_failures(given, earlier, self) }
    invariant every (earlier, given) in advice { respects_pause(given, earlier, self, now) }
    invariant every (earlier, given) in advice { is_justified(given, earlier, self, now) }
    invariant every (earlier, given) in advice { is_only_order(given, earlier, old self, self) }

    advice.push((subject, @advise(subject, now, edit rankings)))
  }

  advice
}

// Says where a subject's incident stands, or if it's idle, proposes its next remedy.
fn Ladder.advise(edit self, subject: Str, now: Moment, edit rankings: Rankings) -> Advice {
  proved require are_fresh(rankings, @catalog, @experience)
  claim are_fresh(rankings, @catalog, @experience)
  claim proposes_best_remedy(result, subject, self)
  claim only_orders_or_tells_to_wait(old self, self)
  claim respects_pause(result, subject, self, now)
  claim is_justified(result, subject, self, now)
  claim every at, limiter in old @limiters {
    limiter.has_room(now) or identical(@limiters[at], limiter)
  }

  claim leaves_others_alone(subject, old self, self)
  claim conserves_cures(old self, self, now)
  claim respects_failures(result, subject, self)
  claim is_only_order(result, subject, old self, self)
  claim every at, remedy in @catalog.remedies {
    @limiters[at].all_starts
      == (old @limiters)[at].all_starts + if result.starts(remedy.name) { [now] } else { [] }
  }

  incident = @incidents.get(subject) else return :healthy
  match incident.phase {
    :applying(order, _) => :in_progress(order)
    :watching(order, since) => :watch(remedy: order.remedy, until: since + order.watch)
    :probation(_, since) => :probation(until: since + @catalog.policy.probation)
    :idle(since) => {
      at = @choose(incident, edit rankings) else return :exhausted
      @propose(subject, at, since, now)
    }
  }
}

// Returns the position in the catalog of an incident's best remedy, unless all are ruled out.
fn Ladder.choose(self, incident: Incident, edit rankings: Rankings) -> Size? {
  situation = Situation {
    symptom: incident.symptom,
    failed: incident.failed,
    is_exploring: incident.is_exploring,
  }

  ranking = rankings.get_or_insert_by(situation, () => rank(@catalog, @experience, situation))
  ranking.first_step(@catalog, @catalog.ruled_out(incident.failed))
}

// Gives an idle subject the remedy that was chosen for it, unless a pause or a limit is in the way.
fn Ladder.propose(edit self, subject: Str, at: Size, idle_since: Moment, now: Moment) -> Advice {
  proved require @incidents.get(subject) is some(open) and open.phase is :idle(_)

  if @groups.pause(subject, @catalog.policy.grace, now) is some(pause) {
    return :paused(group: pause.group, until: pause.until)
  }

  remedy = @catalog.remedies[at].name
  if remedy == waiting {
    @incidents[subject].tell_to_wait()
    return :watch(remedy: waiting, until: idle_since + @catalog.policy.wait)
  }

  if @limiters[at].hold(now) is some(hold) { return :held(remedy, hold) }
  :start(@start(subject, at, now))
}

fn Ladder.start(edit self, subject: Str, at: Size, now: Moment) -> Order {
  proved require @incidents.get(subject) is some(open) and open.phase is :idle(_)
  proved require @limiters.get(at) is some(limiter) and limiter.has_room(now)
  claim only_orders_or_tells_to_wait(old self, self)
  claim is_justified(:start(result), subject, self, now)
  claim is_only_order(:start(result), subject, old self, self)
  claim leaves_others_alone(subject, old self, self)
  claim conserves_cures(old self, self, now)
  claim result.remedy == @catalog.remedies[at].name
  claim not @incidents[subject].is_spoiled
  claim @incidents[subject].told_to_wait_for == (old @incidents)[subject].told_to_wait_for
  claim every each, limiter in old @limiters {
    limiter.has_room(now) or identical(@limiters[each], limiter)
  }

  claim every each, remedy in @catalog.remedies {
    @limiters[each].all_starts
      == (old @limiters)[each].all_starts + if result.remedy == remedy.name { [now] } else { [] }
  }

  remedy = @catalog.remedies[at]
  @limiters[at].start(now)
  @orders_given += 1
  edit incident = @incidents[subject]
  order = Order {
    subject,
    id: @orders_given,
    symptom: incident.symptom,
    remedy: remedy.name,
    watch: remedy.watch,
    started_at: now,
  }

  incident.start(order)
  order
}
