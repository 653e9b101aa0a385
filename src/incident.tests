import ../tests/helpers { at }

fn restarting() -> Incident {
  var incident = Incident.new("slow", at(0s))
  incident.start(Order {
    subject: "a",
    id: 1,
    symptom: "slow",
    remedy: "restart",
    watch: 5m,
    started_at: at(0s),
  })

  incident
}

fn restart_attempt(downtime: Duration) -> Attempt {
  Attempt { symptom: "slow", remedy: "restart", failed_before: [], downtime }
}

test "the watch starts when the remedy finishes, and the remedy fails when the watch ends" {
  var incident = restarting()
  expect incident.expire_watch(at(1h)) is none
  incident.finish(at(1h))
  expect incident.report_symptom("slow", at(61m)) is none
  expect incident.expire_watch(at(65m - 1us)) is none
  expect incident.expire_watch(at(65m)) == restart_attempt(65m)
  expect incident.failed == ["restart"] and incident.phase is :idle(_)
}

test "probation runs from the first report of a recovery" {
  var incident = restarting()
  incident.finish(at(1m))
  incident.report_recovery(wait: 2m, at(2m))
  incident.report_recovery(wait: 2m, at(9m))
  expect incident.phase == :probation(attempt: restart_attempt(2m), since: at(2m))
  expect not incident.has_passed(30m, at(32m - 1us)) and incident.has_passed(30m, at(32m))
}

test "a relapse fails the remedy for the symptom that it was chosen for" {
  var incident = restarting()
  incident.finish(at(1m))
  incident.report_recovery(wait: 2m, at(2m))
  expect incident.report_symptom("down", at(3m)) == restart_attempt(2m)
  expect incident.failed == ["restart"] and incident.symptom == "down"
}

test "a recovery during a remedy only starts probation once the remedy has finished" {
  var incident = restarting()
  incident.report_recovery(wait: 2m, at(1m))
  expect not incident.has_passed(30m, at(1h))
  incident.finish(at(1h))
  expect incident.phase == :probation(attempt: restart_attempt(1h), since: at(1h))
}

test "flapping during a remedy isn't a relapse" {
  var incident = restarting()
  incident.report_recovery(wait: 2m, at(1m))
  expect incident.report_symptom("slow", at(2m)) is none
  incident.finish(at(3m))
  expect incident.phase is :watching(_, _) and incident.failed.is_empty()
}

test "a recovery with nothing done is waiting's, unless that's ruled out" {
  may_wait = each(true, false)
  var incident = Incident.new("slow", at(0s))
  incident.report_recovery(wait: if may_wait { 2m } else { none }, at(1m))
  expect incident.phase is :probation(attempt, _) and (attempt?.remedy == waiting) == may_wait
}

test "waiting fails once the subject has been left alone for the whole wait" {
  var incident = Incident.new("slow", at(0s))
  expect incident.expire_wait(2m, at(2m - 1us)) is none
  expect incident.expire_wait(2m, at(2m))?.remedy == waiting
  expect incident.failed == [waiting]
}

test "a wait is evidence only if it was asked for since the last remedy" {
  var incident = Incident.new("slow", at(0s))
  incident.tell_to_wait()
  incident.start(restarting().order() else panic("no order"))
  incident.finish(at(0s))
  _ = incident.expire_watch(at(5m))
  is_told_again = each(true, false)
  if is_told_again { incident.tell_to_wait() }
  expect incident.expire_wait(1h, at(2h))?.is_evidence == is_told_again
}

test "a clock that's set back doesn't make downtime negative" {
  var incident = restarting()
  incident.finish(at(1m))
  incident.report_recovery(wait: 2m, at(-1h))
  expect incident.report_symptom("slow", at(-1h)) == restart_attempt(0s)
}
