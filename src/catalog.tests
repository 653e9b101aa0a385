fn remedy(name: Str, take covers: List<Text> = []) -> Remedy { Remedy { name, cost: 1.0, covers } }

fn ruled_out_by(failed: Str, take remedies: List<Remedy>) -> List<Text> {
  catalog = Catalog.new(Policy { remedies, wait: 2m })
  names = catalog.ruled_out([failed]).keys().sorted()
  positions = catalog.ruled_out_positions([failed]).list()
  expect positions.map(at => catalog.remedies[at].name).sorted() == names
  names
}

test "a failure rules out weaker remedies, through any number of steps, and no others" {
  remedies = [
    remedy("person", ["reinstall", "clean"]),
    remedy("reinstall", ["restart"]),
    remedy("restart", ["reconnect"]),
    remedy("reconnect"),
    remedy("clean"),
  ]

  expect ruled_out_by("reinstall", remedies) == ["reconnect", "reinstall", "restart", "wait"]
}

test "two remedies may cover each other" {
  expect ruled_out_by("a", [remedy("a", ["b"]), remedy("b", ["a"])]) == ["a", "b", "wait"]
}

test "a remedy covers waiting if its watch is as long as the wait, or if it says so" {
  expect ruled_out_by("a", [Remedy { ..remedy("a"), watch: 2m }]) == ["a", "wait"]
  expect ruled_out_by("a", [Remedy { ..remedy("a"), watch: 119s }]) == ["a"]
  expect ruled_out_by("a", [Remedy { ..remedy("a", ["wait"]), watch: 1s }]) == ["a", "wait"]
}

expect Catalog.new(Policy { remedies: [remedy("a", ["b"])] }) fails :unknown_remedy("b")
