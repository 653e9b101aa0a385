// Draws a long run of calls, with some kinds commoner than others.

import random

import ./driver { Call, GroupName, RemedyName, Subject, Symptom, Threshold }
import ./policies { Version }

pub type Kind =
  | symptom
  | recovery
  | next
  | by_hand
  | finish
  | forget
  | poll
  | restore
  // One in ten of these is a `forget`.
  | mostly_restore
  | join
  | leave
  | threshold
  | declare
  | end
  // A declaration, and then its end.
  | short_outage

pub data Mix {
  weights: List<(Kind, Size)>,
  // The fewest and the most minutes from one call to the next.
  delays: (Int, Int),
  symptoms: List<Symptom> = Symptom.all,
  groups: List<GroupName> = GroupName.all,
  versions: List<Version> = Version.all,
}

// Makes 3,000 draws, and returns the calls with their delays.
pub fn Mix.draw(self, seed: Int) -> List<(Int, Call)> {
  var rng = random.new(seed), run = List<(Int, Call)>()
  kinds = @weights.flat_map(((kind, weight)) => List.filled(weight, kind))
  for _ in 0..3000 {
    subject = pick(edit rng, Subject.all)
    group = pick(edit rng, @groups)
    kind = pick(edit rng, kinds)
    for call in @calls_of(kind, subject, group, edit rng) {
      run.push((rng.between(@delays.0, @delays.1), call))
    }
  }

  run
}

fn Mix.calls_of(
  self,
  kind: Kind,
  subject: Subject,
  group: GroupName,
  edit rng: random.Rng,
) -> List<Call> {
  match kind {
    :symptom => [:symptom(subject, pick(edit rng, @symptoms))]
    :recovery => [:recovery(subject)]
    :next => [:next(subject)]
    :by_hand => [:by_hand(subject, pick(edit rng, RemedyName.all))]
    :finish => [:finish(subject)]
    :forget => [:forget(subject)]
    :poll => [:poll]
    :mostly_restore if rng.below(10) == 0 => [:forget(subject)]
    :restore | :mostly_restore => [:restore(pick(edit rng, @versions))]
    :join => [:group(group, :join(subject))]
    :leave => [:group(group, :leave(subject))]
    :threshold => [:group(group, :threshold(Threshold.of(rng.below(4))))]
    :declare => [:group(group, :declare)]
    :end => [:group(group, :end)]
    :short_outage => [:group(group, :declare), :group(group, :end)]
  }
}

fn pick<T: Copy>(edit rng: random.Rng, choices: [T]) -> T {
  if choices is [only] { only } else { choices[rng.below(choices.size)] }
}
