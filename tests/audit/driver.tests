// Makes a list of calls on a ladder, and shows each call and its answer to the auditor.

import ladder { BadThreshold, Ladder, Tally }

import ./auditor { Auditor }
import ./policies { Version }

pub type Subject = a | b | c
pub type RemedyName = wait | reconnect | clean | restart | reinstall
pub type Symptom = slow | down

pub type Call =
  | symptom(Subject, Symptom)
  | recovery(Subject)
  | next(Subject)
  | by_hand(Subject, RemedyName)
  | finish(Subject)
  | forget(Subject)
  | poll
  | restore(Version)
  | group(GroupName, GroupCall)

pub type GroupName = rack | web
pub type Threshold = Int where 1 <= it <= 3
pub type GroupCall = join(Subject) | leave(Subject) | threshold(Threshold?) | declare | end

fn Auditor.call_group(edit self, edit repairs: Ladder, name: Str, call: GroupCall, now: Moment) {
  match call {
    :join(subject) => {
      repairs.join_group(subject.name, name, now)
      is_new = @model.group(name).members.add(subject.name)
      if is_new and edit @cases.get(subject.name) is some(case) {
        case.exposed_since[name] = max(now, case.ordered_at)
      }

      @see_time(subject.name, now)
    }
    :leave(subject) => {
      repairs.leave_group(subject.name, name, now)
      @see_time(subject.name, now)
      @model.group(name).members.swap_remove(subject.name)
      if edit @cases.get(subject.name) is some(case) { case.exposed_since.swap_remove(name) }
    }
    :threshold(some(1)) => expect repairs.set_threshold(name, 1) fails BadThreshold {}
    :threshold(threshold) => {
      repairs.set_threshold(name, threshold)
      @model.group(name).threshold = threshold
    }
    :declare => {
      repairs.declare_outage(name, now)
      @model.group(name).declare(now)
    }
    :end => {
      repairs.end_outage(name, now)
      ill = @ill()
      @model.group(name).end(ill, now)
    }
  }
}

// Each call is dated some minutes after the one before it, or earlier if that's negative.
pub fn audit(calls: [(Int, Call)]) -> Auditor {
  var repairs = Ladder.new(Version.original.policy()), auditor = Auditor {}, now = Moment.epoch()
  for (delay, call) in calls {
    now += delay * 1m
    match call {
      :symptom(subject, symptom) if auditor.is_stale(subject.name, now) => {
        saved = repairs.save()
        repairs.report_symptom(subject.name, symptom.name, now)
        expect repairs.save() == saved
        auditor.stale_symptoms += 1
      }
      :symptom(subject, symptom) => {
        repairs.report_symptom(subject.name, symptom.name, now)
        auditor.see_symptom(subject.name, symptom.name, now)
      }
      :recovery(subject) => {
        repairs.report_recovery(subject.name, now)
        auditor.see_recovery(subject.name, now)
      }
      :next(subject) => {
        advice = repairs.next(subject.name, now)
        auditor.model.see_question(subject.name, auditor.ill(), now)
        auditor.check_advice(repairs, subject.name, advice, now)
      }
      :by_hand(subject, remedy) =>
        auditor.order_by_hand(edit repairs, subject.name, remedy.name, now)
      :finish(subject) => if auditor.cases.get(subject.name)?.running?.id is some(id) {
        repairs.finish(subject.name, id, now)
        auditor.see_finish(subject.name, now)
      } else {
        expect repairs.finish(subject.name, 1, now) fails :not_in_progress
      }
      :forget(subject) => if auditor.cases.get(subject.name)?.running is none {
        repairs.forget(subject.name)
        auditor.cases.swap_remove(subject.name)
      } else {
        expect repairs.forget(subject.name) fails :still_in_progress
      }
      :restore(version) => {
        saved = repairs.save()
        repairs = Ladder.restore(version.policy(), saved)
        if version == auditor.version { expect repairs.save() == saved }
        auditor.see_restore(version)
      }
      :poll => {
        advice = repairs.poll(now)
        expect advice.map(each => each.0).sorted() == auditor.cases.keys().sorted()
        auditor.model.see_question(none, auditor.ill(), now)
        for (subject, each) in advice { auditor.check_advice(repairs, subject, each, now) }
      }
      :group(group, change) => auditor.call_group(edit repairs, group.name, change, now)
    }

    auditor.check_outages(repairs)
    for symptom in Symptom.all {
      for remedy in ["wait", "reconnect", "clean", "restart", "reinstall"] {
        expect repairs.tally(symptom.name, remedy) == Tally {
          cures: auditor.cures.count(trial => trial.0 == symptom.name and trial.1 == remedy),
          failures: auditor.failures.count(trial => trial.0 == symptom.name and trial.1 == remedy),
        }
      }
    }
  }

  auditor
}
