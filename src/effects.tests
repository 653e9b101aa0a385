fn percents(effect_count: Size, seen: [Outcomes]) -> List<F64> {
  fit_chances(effect_count, seen).map(chance => (chance * 100.0).round())
}

test "an effect that's seen alone gets its share of cures, with one more of each outcome" {
  expect percents(2, [Outcomes { effects: [1], cures: 1.0, failures: 7.0 }]) == [50.0, 20.0]
}

test "effects that are only seen together are told apart" {
  expect percents(3, [
    Outcomes { effects: [0, 1], cures: 6000.0, failures: 4000.0 },
    Outcomes { effects: [1, 2], cures: 9500.0, failures: 500.0 },
    Outcomes { effects: [0, 2], cures: 9200.0, failures: 800.0 },
  ]) == [20.0, 50.0, 90.0]
}

test "a few outcomes are heard beside a great many" {
  expect percents(3, [
    Outcomes { effects: [0, 1, 2], cures: 99_000.0, failures: 1000.0 },
    Outcomes { effects: [0, 1], cures: 0.0, failures: 49.0 },
  ]) == [2.0, 2.0, 99.0]
}

type Effect = Int where 0 <= it < 6

// At the peak, an effect's chance equals the share of its attempts in which it's expected to have
// worked.
test "the fit reaches the peak" (drawn: List<(Set<Effect>, u32, u32)>) {
  seen = drawn.map(((members, cures, failures)) => Outcomes {
    effects: members.map(effect => Size(effect)),
    cures: F64(cures),
    failures: F64(failures),
  })

  chances = fit_chances(6, seen)
  for effect, chance in chances {
    var worked = 1.0, attempts = 2.0
    for outcomes in seen.filter(each => each.effects.has(effect)) {
      var all_fail = 1.0
      for member in outcomes.effects { all_fail *= 1.0 - chances[member] }
      worked += outcomes.cures * chance / (1.0 - all_fail)
      attempts += outcomes.cures + outcomes.failures
    }

    expect (worked / attempts / chance - 1.0).abs() < 0.01
  }
}
