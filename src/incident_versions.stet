// How an incident is saved, and how those of earlier versions are brought up to date.

part of incident

pub Incident is Bytes {
  is_saved = true
  version = 3

  fn upgrade(take old: IncidentV2) -> Incident {
    Incident {
      opened_at: old.opened_at,
      latest_report: old.latest_report,
      is_exploring: old.is_exploring,
      symptom: old.symptom,
      failed: old.failed,
      phase: old.phase,
      once_covered: old.once_covered,
      told_to_wait_for: if old.is_told_to_wait { old.symptom } else { none },
      is_spoiled: old.is_spoiled,
      outages_seen: old.outages_seen,
    }
  }
}

// An incident as it was saved before it kept the symptom that a wait was for.
type IncidentV2 {
  opened_at: Moment,
  latest_report: Moment,
  is_exploring: Bool,
  symptom: Text,
  failed: List<Text>,
  phase: Phase,
  once_covered: List<Text> = [],
  is_told_to_wait: Bool = false,
  is_spoiled: Bool = false,
  outages_seen: Size = 0,
}
  claim if @phase is :probation(_, since) { since <= @latest_report }

pub IncidentV2 is Bytes {
  version = 2

  fn upgrade(take old: IncidentV1) -> IncidentV2 {
    // An idle incident's time may have come from `next`, but it may as well be a relapse's.
    latest_report = match old.phase {
      :idle(since) | :watching(_, since) | :probation(_, since) => max(old.opened_at, since)
      :applying(_, _) => old.opened_at
    }

    // Those versions could begin a probation before the first symptom.
    if old.phase is :probation(attempt, _) { old.phase = :probation(attempt, since: latest_report) }
    IncidentV2 {
      opened_at: old.opened_at,
      latest_report,
      is_exploring: old.is_exploring,
      symptom: old.symptom,
      failed: old.failed,
      phase: old.phase,
      once_covered: old.once_covered,
      is_told_to_wait: old.is_told_to_wait,
    }
  }
}

// An incident as it was saved before it kept its latest report.
data IncidentV1 {
  opened_at: Moment,
  is_exploring: Bool,
  symptom: Text,
  failed: List<Text>,
  phase: Phase,
  once_covered: List<Text> = [],
  is_told_to_wait: Bool = false,
}

pub IncidentV1 is Bytes
