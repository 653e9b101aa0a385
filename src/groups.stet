// Which subjects are in which groups, and the outages that pause them. It knows nothing of
// incidents or remedies.

import bytes { Bytes }

// `until` is none while the group's outage is still on.
pub data Pause { group: Text, until: Moment? }

// A group's current outage, or else its last.
pub type Status =
  | clear
  | declared(since: Moment)
  // The outages of all the groups are numbered from 1, in the order that they end.
  | ended(at: Moment, number: Size)

pub data Group { status: Status = :clear }

fn Group.pauses(self, grace: Duration, now: Moment) -> Bool {
  match @status {
    :clear => false
    :declared(_) => true
    :ended(at, _) => now - at < grace
  }
}

fn Group.pause_end(self, grace: Duration) -> Moment? {
  if @status is :ended(at, _) { at + grace } else { none }
}

pub data Groups {
  by_name: Map<Text, Group> = Map(),
  // The names of each subject's groups.
  memberships: Map<Text, Set<Text>> = Map(),
  outages_ended: Size = 0,
}

pub Groups is Bytes

pub fn Groups.join(edit self, subject: Str, name: Str) {
  @memberships.get_or_insert(subject, Set()).add(name)
}

pub fn Groups.leave(edit self, subject: Str, name: Str) {
  edit names = @memberships.get(subject) else return
  names.swap_remove(name)
  if names.is_empty() { @memberships.swap_remove(subject) }
}

pub fn Groups.declare_outage(edit self, name: Str, now: Moment) {
  edit group = @by_name.get_or_insert(name, Group {})
  if group.status is not :declared(_) { group.status = :declared(since: now) }
}

pub fn Groups.end_outage(edit self, name: Str, now: Moment) {
  edit group = @by_name.get(name) else return
  if group.status is not :declared(_) { return }
  @outages_ended += 1
  group.status = :ended(at: now, number: @outages_ended)
}

// Says whether a subject is paused, or has been through an outage since `outages_ended` was `seen`.
pub fn Groups.has_paused(self, subject: Str, seen: Size, grace: Duration, now: Moment) -> Bool {
  names = @memberships.get(subject) else return false
  names.any(name => {
    group = @by_name.get(name) else return false
    group.pauses(grace, now) or group.status is :ended(_, number) and number > seen
  })
}

// Returns the subject's pause that ends last, if it's paused.
pub fn Groups.pause(self, subject: Str, grace: Duration, now: Moment) -> Pause? {
  names = try @memberships.get(subject)
  var last: Pause? = none
  for name in names {
    group = @by_name.get(name) else continue
    if not group.pauses(grace, now) { continue }
    pause = Pause { group: name, until: group.pause_end(grace) }
    if last is some(other) and not pause.outlasts(other) { continue }
    last = pause
  }

  last
}

// An outage that's still on counts as last, and a tie goes to the first by name.
fn Pause.outlasts(self, other: Pause) -> Bool {
  if @until == other.until { return @group < other.group }
  end = @until else return true
  other.until is some(other_end) and end > other_end
}
