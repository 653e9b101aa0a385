// Which subjects are in which groups, and the outages that pause them. It's told who is ill, and
// knows nothing else of incidents.

part group_rules

import bytes { Bytes }

// An outage that's on, with the number of its group's members that are ill.
pub data Outage { group: Text, since: Moment, ill: Size }

// `until` is none while the group's outage is still on.
pub data Pause { group: Text, until: Moment? }

// A group's current outage, or else its last.
pub type Status =
  | clear
  | declared(since: Moment)
  // A symptom began it, and it ends when too few members are found to be ill.
  | detected(since: Moment)
  // The outages of all the groups are numbered from 1, in the order that they end.
  | ended(at: Moment, number: Size)

pub type Threshold = Int where it >= 2

pub data Group {
  status: Status = :clear,
  threshold: Threshold? = none,
  ill: Set<Text> = Set(),
  // The user ended an outage at or over the threshold, and the group hasn't been under it since.
  is_overruled: Bool = false,
}

fn Group.outage_start(self) -> Moment? {
  if @status is :declared(since) | :detected(since) { since } else { none }
}

fn Group.is_at_threshold(self) -> Bool { @threshold is some(least) and @ill.size >= least }

fn Group.rearm_if_under(edit self) {
  if not @is_at_threshold() { @is_overruled = false }
}

fn Group.note_symptom(edit self, subject: Str, now: Moment) {
  @ill.add(subject)
  if @is_at_threshold() and not @is_overruled and @outage_start() is none {
    @status = :detected(since: now)
  }
}

fn Group.remove_ill(edit self, subject: Str) {
  @ill.swap_remove(subject)
  @rearm_if_under()
}

fn Group.end_outage(edit self, edit outages_ended: Size, now: Moment) {
  outages_ended += 1
  @status = :ended(at: now, number: outages_ended)
  @is_overruled = @is_at_threshold()
}

fn Group.review(edit self, edit outages_ended: Size, now: Moment) {
  if @status is :detected(_) and not @is_at_threshold() { @end_outage(edit outages_ended, now) }
}

fn Group.is_blank(self) -> Bool { @status is :clear and @threshold is none and @ill.is_empty() }

fn Group.pauses(self, grace: Duration, now: Moment) -> Bool {
  match @status {
    :clear => false
    :declared(_) | :detected(_) => true
    :ended(at, _) => now - at < grace
  }
}

fn Group.pause_end(self, grace: Duration) -> Moment? {
  if @status is :ended(at, _) { at + grace } else { none }
}

pub type Groups {
  // A group that's blank may be missing from this, even if it has members.
  by_name: Map<Text, Group> = Map(),
  // The names of each subject's groups.
  pub readonly memberships: Map<Text, Set<Text>> = Map(),
  pub readonly outages_ended: Size = 0,
}
  claim every method { remembers_outages(old self, self) }
  claim every method except [leave] {
    every subject: Text {
      every seen: Size {
        if seen <= old @outages_ended and (old self).has_had_outage(subject, seen) {
          @has_had_outage(subject, seen)
        }
      }
    }
  }
  claim every method except [join, leave] { identical(@memberships, old @memberships) }
  claim every method except [join, leave, note_symptom, note_not_ill] {
    every name: Text {
      every subject: Text {
        @counts_as_ill(subject, name) == (old self).counts_as_ill(subject, name)
      }
    }
  }
  claim every method except [note_symptom, declare_outage, end_outage, review, review_all] {
    keeps_statuses(old self, self)
  }

pub Groups is Bytes

pub fn Groups.new() -> Groups { Groups {} }

// Returns false if the subject was a member already.
pub fn Groups.join(edit self, subject: Str, name: Str, is_ill: Bool) -> Bool {
  claim every other: Text {
    every group: Text {
      @is_member(other, group)
        == (other == subject and group == name or (old self).is_member(other, group))
    }
  }

  claim every other: Text {
    every group: Text {
      @counts_as_ill(other, group)
        == (is_ill and other == subject and group == name or (old self).counts_as_ill(other, group))
    }
  }

  is_new = @memberships.get_or_insert(subject, Set()).add(name)
  if is_ill { @by_name.get_or_insert(name, Group {}).ill.add(subject) }
  is_new
}

pub fn Groups.leave(edit self, subject: Str, name: Str) {
  claim every other: Text {
    every seen: Size {
      other == subject or @has_had_outage(other, seen) == (old self).has_had_outage(other, seen)
    }
  }

  claim every other: Text {
    every group: Text {
      @is_member(other, group)
        == ((old self).is_member(other, group) and not (other == subject and group == name))
    }
  }

  edit names = @memberships.get(subject) else return
  names.swap_remove(name)
  if names.is_empty() { @memberships.swap_remove(subject) }
  if edit @by_name.get(name) is some(group) { group.remove_ill(subject) }
}

// Counts a subject as ill, and begins an outage in each of its groups that's then at its threshold.
pub fn Groups.note_symptom(edit self, subject: Str, now: Moment) {
  claim identical(self, Groups { ..old self, by_name: @by_name })
  claim counts_subject(subject, is_ill: true, old self, self)
  claim begins_outages(subject, old self, self, now)

  names = @memberships.get(subject) else return
  for name in names {
    invariant every later: Text {
      if _rest.has(later) or not names.has(later) {
        identical(@by_name.get(later), (old @by_name).get(later))
      }
    }

    invariant every done in names {
      _rest.has(done) or begins_outage(done, true, old self, self, now)
    }

    invariant every done in names {
      every other: Text {
        _rest.has(done)
          or @counts_as_ill(other, done)
            == (other == subject or (old self).counts_as_ill(other, done))
      }
    }

    @by_name.get_or_insert(name, Group {}).note_symptom(subject, now)
  }
}

pub fn Groups.note_not_ill(edit self, subject: Str) {
  claim counts_subject(subject, is_ill: false, old self, self)

  names = @memberships.get(subject) else return
  for name in names {
    invariant every each: Text {
      every other: Text {
        @counts_as_ill(other, each)
          == ((old self).counts_as_ill(other, each)
            and (other != subject or _rest.has(each) or not names.has(each)))
      }
    }

    if edit @by_name.get(name) is some(group) { group.remove_ill(subject) }
  }
}

pub fn Groups.set_threshold(edit self, name: Str, threshold: Threshold?) {
  edit group = @by_name.get_or_insert(name, Group {})
  group.threshold = threshold
  group.rearm_if_under()
}

pub fn Groups.declare_outage(edit self, name: Str, now: Moment) {
  edit group = @by_name.get_or_insert(name, Group {})
  group.status = :declared(since: group.outage_start() else now)
}

pub fn Groups.end_outage(edit self, name: Str, now: Moment) {
  edit group = @by_name.get(name) else return
  if group.outage_start() is not none { group.end_outage(edit @outages_ended, now) }
}

// Ends the detected outage of each of a subject's groups that's no longer at its threshold.
pub fn Groups.review(edit self, subject: Str, now: Moment) {
  claim every name: Text {
    is_reviewed(name, @is_member(subject, name), old self, self, now)
  }

  names = @memberships.get(subject) else return
  for name in names {
    invariant every later: Text {
      if _rest.has(later) or not names.has(later) {
        identical(@by_name.get(later), (old @by_name).get(later))
      }
    }

    invariant every done in names {
      _rest.has(done) or is_reviewed(done, true, old self, self, now)
    }

    if edit @by_name.get(name) is some(group) { group.review(edit @outages_ended, now) }
  }
}

// Does the same for every group, and frees those that there's nothing to remember about.
pub fn Groups.review_all(edit self, now: Moment) {
  claim every name: Text { is_reviewed(name, is_looked_at: true, old self, self, now) }

  for _, edit group in @by_name {
    invariant every later: Text {
      if _rest.has(later) { identical(@by_name.get(later), (old @by_name).get(later)) }
    }

    invariant every done: Text {
      _rest.has(done) or is_reviewed(done, true, old self, self, now)
    }

    group.review(edit @outages_ended, now)
  }

  @by_name.retain((_, group) => not group.is_blank())
}

pub fn Groups.outages(self) -> List<Outage> {
  @by_name
    .filter_map((name, group) => {
      since = try group.outage_start()
      some(Outage { group: name, since, ill: group.ill.size })
    })
    .sorted_by(outage => outage.group[..])
}

// Says whether a subject is paused, or has been through an outage since `outages_ended` was `seen`.
pub fn Groups.has_paused_since(
  self,
  subject: Str,
  seen: Size,
  grace: Duration,
  now: Moment,
) -> Bool {
  claim result == (@has_had_outage(subject, seen) or @is_paused(subject, grace, now))

  names = @memberships.get(subject) else return false
  names.any(name => {
    group = @by_name.get(name) else return false
    group.pauses(grace, now) or group.status is :ended(_, number) and number > seen
  })
}

// Returns when a group's last outage ended, if that was one of the first `seen` to end.
pub fn Groups.seen_end(self, name: Str, seen: Size) -> Moment? {
  group = try @by_name.get(name)
  if group.status is :ended(at, number) and number <= seen { at } else { none }
}

// Returns the subject's pause that ends last, if it's paused.
pub fn Groups.pause(self, subject: Str, grace: Duration, now: Moment) -> Pause? {
  claim (result is not none) == @is_paused(subject, grace, now)
  claim if result is some(last) { @is_last_pause(subject, last.group, last.until, grace, now) }

  names = try @memberships.get(subject)
  var last: Pause? = none
  for name in names {
    invariant if last is some(best) {
      names.has(best.group)
        and @is_pausing(best.group, grace, now)
        and best.until == @end_of_pause(best.group, grace)
    }

    invariant every done in names {
      if not _rest.has(done) and @is_pausing(done, grace, now) {
        last is some(best) and comes_first(best.group, best.until, done, @end_of_pause(done, grace))
      }
    }

    group = @by_name.get(name) else continue
    if not group.pauses(grace, now) { continue }
    pause = Pause { group: name, until: group.pause_end(grace) }
    if last is some(other) and not pause.outlasts(other) { continue }
    last = pause
  }

  last
}

// An outage that's still on counts as last, and a tie goes to the first by name.
fn Pause.outlasts(self, other: Pause) -> Bool {
  if @until == other.until { return @group < other.group }
  end = @until else return true
  other.until is some(other_end) and end > other_end
}
