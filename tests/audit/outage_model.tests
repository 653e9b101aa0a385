// A slow, plain account of groups and outages, for the auditor. It's given the subjects that are
// ill, and counts them afresh each time.

import ladder { Advice, Outage }

pub data Group {
  members: Set<Text> = Set(),
  threshold: Int? = none,
  outage_since: Moment? = none,
  is_declared: Bool = false,
  last_end: Moment? = none,
  must_go_under: Bool = false,
}

fn Group.count(self, ill: [Text]) -> Size { ill.count(subject => @members.has(subject)) }

fn Group.is_under(self, ill: [Text]) -> Bool {
  least = @threshold else return true
  @count(ill) < least
}

pub fn Group.declare(edit self, now: Moment) {
  if @outage_since is none { @outage_since = now }
  @is_declared = true
}

pub fn Group.end(edit self, ill: [Text], now: Moment) {
  if @outage_since.take() is none { return }
  @is_declared = false
  @last_end = now
  @must_go_under = not @is_under(ill)
}

pub data Model { groups: Map<Text, Group> = Map() }

pub fn Model.group(edit self, name: Str) -> edit Group { @groups.get_or_insert(name, Group {}) }

pub fn Model.see_symptom(edit self, subject: Str, ill: [Text], now: Moment) {
  for _, edit group in @groups {
    if not group.members.has(subject) or group.is_under(ill) or group.must_go_under { continue }
    if group.outage_since is none { group.outage_since = now }
  }
}

// A poll is a question about nobody in particular.
pub fn Model.see_question(edit self, about: Str?, ill: [Text], now: Moment) {
  for _, edit group in @groups {
    if about is some(subject) and not group.members.has(subject) { continue }
    if not group.is_declared and group.is_under(ill) { group.end(ill, now) }
  }
}

pub fn Model.see_counts(edit self, ill: [Text]) {
  for _, edit group in @groups {
    if group.is_under(ill) { group.must_go_under = false }
  }
}

pub fn Model.outages(self, ill: [Text]) -> List<Outage> {
  @groups.keys().sorted().filter_map(name => {
    since = try @groups[name].outage_since
    some(Outage { group: name, since, ill: @groups[name].count(ill) })
  })
}

pub fn Model.is_in_outage(self, subject: Str) -> Bool {
  @groups.any((_, group) => group.members.has(subject) and group.outage_since is not none)
}

pub fn Model.pause(self, subject: Str, grace: Duration, now: Moment) -> Advice? {
  names = @groups.keys().sorted().filter(name => @groups[name].members.has(subject))
  for name in names {
    if @groups[name].outage_since is not none { return :paused(group: name, until: none) }
  }

  end = try names.filter_map(name => @groups[name].last_end).max()
  if now >= end + grace { return none }
  group = try names.first_where(name => @groups[name].last_end == end)
  :paused(group, until: end + grace)
}
