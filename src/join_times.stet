// When a subject joined each of some groups.

// Saves hold this as a list of pairs, and a Map is written differently. A subject has few groups,
// so a list is also smaller and as quick.
pub type JoinTimes = distinct List<(Text, Moment)>

pub fn JoinTimes.get(self, group: Str) -> Moment? { @value.first_where(join => join.0 == group)?.1 }

pub fn JoinTimes.set(edit self, group: Str, time: Moment) {
  @value.retain(join => join.0 != group)
  @value.push((group, time))
}

pub fn JoinTimes.clear(edit self) { @value.clear() }
