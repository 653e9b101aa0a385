import ../tests/helpers { at }

const forgetful = Policy { remedies: [], probation: 30m, half_life: 1 }

fn attempt(remedy: Str, take failed_before: List<Text> = []) -> Attempt {
  Attempt { symptom: "slow", remedy, failed_before, downtime: 4m }
}

test "evidence is kept apart by symptom, remedy and what had failed before" {
  var experience = Experience.new()
  for cure in [attempt("a"), attempt("b"), attempt("b", ["a"]), attempt("a")] {
    experience.add_cure(cure, forgetful, at(0s))
  }

  expect experience.evidence("slow").map(evidence => evidence.cures.count) == [2.0, 1.0, 1.0]
  expect experience.tally("slow", "b") == Tally { cures: 2 }
  expect experience.evidence("down").is_empty() and experience.tally("down", "a") == Tally {}
}

test "a failure is tallied at once, and becomes evidence a probation later" {
  var experience = Experience.new()
  experience.add_failure(attempt("a"), at(0s))
  experience.catch_up(forgetful, at(29m))
  expect experience.tally("slow", "a") == Tally { failures: 1 }
  expect experience.evidence("slow").is_empty()
  experience.catch_up(forgetful, at(30m))
  expect experience.evidence("slow")[0].failures == Sample { count: 1.0, minutes: 4.0 }
}

test "a burst of outcomes fades older evidence just once" {
  var experience = Experience.new()
  experience.add_cure(attempt("a"), forgetful, at(0s))
  for _ in 0..100 { experience.add_cure(attempt("b"), forgetful, at(1h)) }
  expect experience.evidence("slow")[0].cures == Sample { count: 0.5, minutes: 2.0 }
  expect experience.evidence("slow")[1].cures.count == 100.0
}

test "evidence that has faded away is dropped, but its tally stays" {
  var experience = Experience.new()
  experience.add_cure(attempt("a"), forgetful, at(0s))
  for hour in 1..=10 { experience.add_cure(attempt("b"), forgetful, at(hour * 1h)) }
  expect experience.evidence("slow").map(evidence => evidence.remedy) == ["b"]
  expect experience.tally("slow", "a").cures == 1
}

test "a failure that's dated far in the future doesn't hold up the others" {
  var experience = Experience.new()
  experience.add_failure(attempt("a"), at(1_000_000h))
  experience.add_failure(attempt("b"), at(0s))
  experience.catch_up(forgetful, at(30m))
  expect experience.evidence("slow").size == 2
}
