// A monitor that takes made-up machines through their faults.

import ladder { Ladder }

import ./helpers { at }

pub type Fault =
  // The machine has one of these symptoms each minute, and then recovers by itself.
  | passing(List<Text>)
  // The machine is down until it gets one of these remedies.
  | cured_by(List<Text>)

fn Fault.symptom(self, minute: Size) -> Text? {
  match self {
    :passing(symptoms) => symptoms.get(minute)
    :cured_by(_) => "down"
  }
}

// The machines fall ill together. Once a minute for an hour, each is reported on and then there's a
// poll, whose orders finish at once. Returns the remedies that were ordered.
pub fn fall_ill_together(edit repairs: Ladder, faults: [Fault], start: Duration) -> List<Text> {
  var ill = Map<Text, Fault>(), ordered = List<Text>()
  for number, fault in faults { ill["{start}-{number}"] = fault }
  for minute in 0..60 {
    now = at(start + minute * 1m)
    for machine, fault in ill {
      if fault.symptom(minute) is some(symptom) {
        repairs.report_symptom(machine, symptom, now)
      } else {
        repairs.report_recovery(machine, now)
      }
    }

    for (machine, advice) in repairs.poll(now) {
      :start(order) = advice else continue
      repairs.finish(machine, order.id, now)
      ordered.push(order.remedy)
      if ill[machine] is :cured_by(cures) and cures.has(order.remedy) {
        ill[machine] = :passing([])
      }
    }
  }

  ordered
}

// The same, for machines that fall ill one an hour.
pub fn fall_ill_in_turn(edit repairs: Ladder, faults: [Fault], start: Duration) -> List<Text> {
  var ordered = List<Text>()
  for hour, fault in faults {
    ordered.append(fall_ill_together(edit repairs, [fault], start + hour * 1h))
  }

  ordered
}

pub fn every_eleventh(count: Size, rare: Fault, others: Fault) -> List<Fault> {
  List.filled_by(count, number => if number % 11 == 10 { rare } else { others })
}
