// The terms in which claims speak of groups and their outages. None of this is compiled.

part of groups

pub spec fn Groups.is_member(self, subject: Str, name: Str) -> Bool {
  @memberships.get(subject) is some(names) and names.has(name)
}

pub spec fn Groups.status(self, name: Str) -> Status {
  if @by_name.get(name) is some(group) { group.status } else { :clear }
}

pub spec fn Groups.counts_as_ill(self, subject: Str, name: Str) -> Bool {
  @by_name.get(name) is some(group) and group.ill.has(subject)
}

pub spec fn Groups.is_on(self, name: Str) -> Bool { @status(name) is :declared(_) | :detected(_) }

pub spec fn Groups.has_reached_threshold(self, name: Str) -> Bool {
  @by_name.get(name) is some(group) and group.threshold is some(least) and group.ill.size >= least
}

spec fn Groups.is_overruled(self, name: Str) -> Bool {
  @by_name.get(name) is some(group) and group.is_overruled
}

pub spec fn keeps_statuses(before: Groups, after: Groups) -> Bool {
  every name: Text { after.status(name) == before.status(name) }
}

// A symptom begins an outage in just those of its subject's groups that it leaves at their
// thresholds, unless the user has overruled that.
pub spec fn begins_outages(subject: Str, before: Groups, after: Groups, now: Moment) -> Bool {
  every name: Text {
    begins_outage(name, before.is_member(subject, name), before, after, now)
  }
}

spec fn begins_outage(
  name: Str,
  is_member: Bool,
  before: Groups,
  after: Groups,
  now: Moment,
) -> Bool {
  if is_member
      and after.has_reached_threshold(name)
      and not before.is_on(name)
      and not before.is_overruled(name) {
    after.status(name) == :detected(since: now)
  } else {
    after.status(name) == before.status(name)
  }
}

// A group that's looked at has its outage ended if it's undeclared and under its threshold.
pub spec fn is_reviewed(
  name: Str,
  is_looked_at: Bool,
  before: Groups,
  after: Groups,
  now: Moment,
) -> Bool {
  if is_looked_at
      and before.status(name) is :detected(_)
      and not before.has_reached_threshold(name) {
    after.status(name) is :ended(at, _) and at == now
  } else {
    after.status(name) == before.status(name)
  }
}

// The subject counts as ill in all its groups or in none, and the others count as they did.
spec fn counts_subject(subject: Str, is_ill: Bool, before: Groups, after: Groups) -> Bool {
  every name: Text {
    every other: Text {
      after.counts_as_ill(other, name)
        == if other == subject and before.is_member(subject, name) {
          is_ill
        } else {
          before.counts_as_ill(other, name)
        }
    }
  }
}

pub spec fn Groups.is_same_as(self, other: Groups) -> Bool {
  opaque

  @outages_ended == other.outages_ended and every name: Text {
    @status(name) == other.status(name)
      and @by_name.get(name)?.threshold == other.by_name.get(name)?.threshold
      and @by_name.get(name)?.is_overruled == other.by_name.get(name)?.is_overruled
      and every subject: Text {
        @is_member(subject, name) == other.is_member(subject, name)
          and @counts_as_ill(subject, name) == other.counts_as_ill(subject, name)
      }
  }
}

// The group has an outage, or had one less than a grace ago.
spec fn Groups.is_pausing(self, name: Str, grace: Duration, now: Moment) -> Bool {
  @is_on(name) or @status(name) is :ended(at, _) and now - at < grace
}

pub spec fn Groups.is_paused(self, subject: Str, grace: Duration, now: Moment) -> Bool {
  opaque

  claim if result { @memberships.has(subject) }

  @memberships.get(subject) is some(names) and any name in names { @is_pausing(name, grace, now) }
}

// One of the subject's groups has an outage, or has ended one since `outages_ended` was `seen`.
pub spec fn Groups.has_had_outage(self, subject: Str, seen: Size) -> Bool {
  opaque

  claim if result { @memberships.has(subject) }

  @memberships.get(subject) is some(names) and any name in names { @status(name).is_after(seen) }
}

spec fn Status.is_after(self, seen: Size) -> Bool {
  self is :declared(_) | :detected(_) or self is :ended(_, number) and number > seen
}

// An outage that a subject has yet to hear of stays on record.
pub spec fn remembers_outages(before: Groups, after: Groups) -> Bool {
  after.outages_ended >= before.outages_ended and every name: Text {
    every seen: Size {
      if seen <= before.outages_ended and before.status(name).is_after(seen) {
        after.status(name).is_after(seen)
      }
    }
  }
}

// When a group's pause ends, or none while its outage is on.
spec fn Groups.end_of_pause(self, name: Str, grace: Duration) -> Moment? {
  if @status(name) is :ended(at, _) { at + grace } else { none }
}

// This group pauses the subject until then, and none of its others does so for longer.
pub spec fn Groups.is_last_pause(
  self,
  subject: Str,
  name: Str,
  until: Moment?,
  grace: Duration,
  now: Moment,
) -> Bool {
  opaque

  @is_member(subject, name)
    and @is_pausing(name, grace, now)
    and until == @end_of_pause(name, grace)
    and every other in @memberships[subject] {
      if @is_pausing(other, grace, now) {
        comes_first(name, until, other, @end_of_pause(other, grace))
      }
    }
}

spec fn comes_first(name: Str, until: Moment?, other: Str, other_until: Moment?) -> Bool {
  match (until, other_until) {
    (none, none) => name <= other
    (none, some(_)) => true
    (some(_), none) => false
    (some(end), some(other_end)) => end > other_end or end == other_end and name <= other
  }
}

pub proof fn sameness_chains(a: Groups, b: Groups, c: Groups) {
  require a.is_same_as(b), b.is_same_as(c)
  claim a.is_same_as(c)
}
