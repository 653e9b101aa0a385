// Makes a list of calls on a ladder, and shows each call and its answer to the auditor.

import ladder { BadThreshold, Ladder }

import ./auditor { Auditor }
import ./policies { Version }

pub type Subject = a | b | c
pub type RemedyName = wait | reconnect | clean | restart | reinstall
pub type Symptom = slow | down

pub type Call =
  | symptom(Subject, Symptom)
  | recovery(Subject)
  | next(Subject)
  | by_hand(Subject, RemedyName)
  | finish(Subject)
  | forget(Subject)
  | poll
  | restore(Version)
  | group(GroupName, GroupCall)

pub type GroupName = rack | web
pub type Threshold = Int where 1 <= it <= 3
pub type GroupCall = join(Subject) | leave(Subject) | threshold(Threshold?) | declare | end

// Each call is dated some minutes after the one before it, or earlier if that's negative.
pub fn audit(calls: [(Int, Call)]) -> Auditor {
  var driver = Driver { repairs: Ladder.new(Version.original.policy()) }
  for (delay, call) in calls {
    driver.now += delay * 1m
    driver.make(call)
    driver.auditor.check_outages(driver.repairs)
    driver.check_tallies()
  }

  driver.auditor
}

type Driver { repairs: Ladder, auditor: Auditor = Auditor {}, now: Moment = Moment.epoch() }

fn Driver.make(edit self, call: Call) {
  match call {
    :symptom(subject, symptom) => @report_symptom(subject.name, symptom.name)
    :recovery(subject) => @report_recovery(subject.name)
    :next(subject) => @next(subject.name)
    :by_hand(subject, remedy) => @order_by_hand(subject.name, remedy.name)
    :finish(subject) => @finish(subject.name)
    :forget(subject) => @forget(subject.name)
    :poll => @poll()
    :restore(version) => @restore(version)
    :group(group, :join(subject)) => @join_group(subject.name, group.name)
    :group(group, :leave(subject)) => @leave_group(subject.name, group.name)
    :group(group, :threshold(threshold)) => @set_threshold(group.name, threshold)
    :group(group, :declare) => @declare_outage(group.name)
    :group(group, :end) => @end_outage(group.name)
  }
}

fn Driver.check_tallies(self) {
  for symptom in Symptom.all {
    for remedy in RemedyName.all {
      expect @repairs.tally(symptom.name, remedy.name) == @auditor.tally(symptom.name, remedy.name)
    }
  }
}

fn Driver.report_symptom(edit self, subject: Str, symptom: Str) {
  if @auditor.is_stale(subject, @now) {
    saved = @repairs.save()
    @repairs.report_symptom(subject, symptom, @now)
    expect @repairs.save() == saved
    @auditor.see_stale_symptom()
  } else {
    @repairs.report_symptom(subject, symptom, @now)
    @auditor.see_symptom(subject, symptom, @now)
  }
}

fn Driver.report_recovery(edit self, subject: Str) {
  @repairs.report_recovery(subject, @now)
  @auditor.see_recovery(subject, @now)
}

fn Driver.next(edit self, subject: Str) {
  advice = @repairs.next(subject, @now)
  @auditor.check_next(@repairs, subject, advice, @now)
}

fn Driver.poll(edit self) {
  advice = @repairs.poll(@now)
  @auditor.check_poll(@repairs, advice, @now)
}

fn Driver.order_by_hand(edit self, subject: Str, remedy: Str) {
  saved = @repairs.save()
  order = @repairs.order_by_hand(subject, remedy, @now) catch reason {
    expect @repairs.save() == saved
    @auditor.check_refusal(subject, remedy, reason, @now)
    return
  }

  @auditor.check_order_by_hand(subject, remedy, order, @now)
}

fn Driver.finish(edit self, subject: Str) {
  if @auditor.running(subject) is some(order) {
    @repairs.finish(subject, order.id, @now)
    @auditor.see_finish(subject, @now)
  } else {
    expect @repairs.finish(subject, 1, @now) fails :not_in_progress
  }
}

fn Driver.forget(edit self, subject: Str) {
  if @auditor.running(subject) is none {
    @repairs.forget(subject)
    @auditor.see_forget(subject)
  } else {
    expect @repairs.forget(subject) fails :still_in_progress
  }
}

fn Driver.restore(edit self, version: Version) {
  saved = @repairs.save()
  @repairs = Ladder.restore(version.policy(), saved)
  if version == @auditor.version { expect @repairs.save() == saved }
  @auditor.see_restore(version)
}

fn Driver.join_group(edit self, subject: Str, group: Str) {
  @repairs.join_group(subject, group, @now)
  @auditor.see_join(subject, group, @now)
}

fn Driver.leave_group(edit self, subject: Str, group: Str) {
  @repairs.leave_group(subject, group, @now)
  @auditor.see_leave(subject, group, @now)
}

fn Driver.set_threshold(edit self, group: Str, threshold: Threshold?) {
  if threshold == 1 {
    expect @repairs.set_threshold(group, 1) fails BadThreshold {}
  } else {
    @repairs.set_threshold(group, threshold)
    @auditor.see_threshold(group, threshold)
  }
}

fn Driver.declare_outage(edit self, group: Str) {
  @repairs.declare_outage(group, @now)
  @auditor.see_declaration(group, @now)
}

fn Driver.end_outage(edit self, group: Str) {
  @repairs.end_outage(group, @now)
  @auditor.see_end_of_outage(group, @now)
}
