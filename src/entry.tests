import ./exposure { ZoneHazard }
import ./records { Requirement }
import ./samples { day }

fn rot(contact: Int, reached: Int) -> Exposure {
  source = exposure.Source.zone(ZoneHazard { id: "Z", hazard: "rot" })
  Exposure { source, first: day(reached), last: day(reached), contact: day(contact) }
}

fn looking_back(needs: Requirement, wait_days: u32 = 0) -> Rule {
  Rule { hazard: "rot", needs, look_back_days: 60, wait_days }
}

// Today is day 90, and the hive arrives on day 100.
fn ruling(rule: Rule, history: [Exposure], inspected: Int? = none, off: [Int] = []) -> Text {
  inspector = Inspector(day(90), DaysOff { dates: off.map(number => day(number)) })
  short = shortfall(rule, day(100), history, inspected.map(number => day(number)), inspector)
    else return "clear"
  window = short.inspect else return "refused"
  "inspect {window.first.number}-{window.last.number}"
}

test "no certificate lifts a ban, which lasts exactly the look-back" {
  ban = looking_back(:no_exposure)
  expect ruling(ban, []) == "clear"
  expect ruling(ban, [rot(39, 39)]) == "clear"
  expect ruling(ban, [rot(40, 40)], inspected: 80) == "refused"
  expect ruling(Rule { ..ban, hazard: "mites" }, [rot(40, 40)]) == "clear"
  expect ruling(Rule { ..ban, hazard: "mites" }, [exposure.before_records(day(40))]) == "refused"
}

test "a certificate excuses only what came before its day" {
  rule = looking_back(:certificate_if_exposed)
  expect ruling(rule, [rot(50, 50)], inspected: 51) == "clear"
  expect ruling(rule, [rot(50, 50)], inspected: 50) == "inspect 90-100"
  expect ruling(rule, [rot(70, 70), rot(50, 50)], inspected: 60) == "inspect 90-100"
}

test "the look-back counts from the zone, but a certificate has to follow the swap" {
  rule = looking_back(:certificate_if_exposed)
  expect ruling(rule, [rot(39, 80)]) == "clear"
  expect ruling(rule, [rot(40, 80), rot(60, 60)], inspected: 70) == "inspect 90-100"
}

test "an inspection has to wait, and there may be no time for it" {
  rule = looking_back(:certificate_if_exposed, wait_days: 14)
  expect ruling(rule, [rot(50, 50)], inspected: 65) == "clear"
  expect ruling(rule, [rot(50, 50)], inspected: 64) == "inspect 90-100"
  expect ruling(rule, [rot(85, 85)]) == "inspect 100-100"
  expect ruling(rule, [rot(86, 86)]) == "refused"
}

test "a region can ask every hive for a recent certificate" {
  rule = looking_back(:certificate)
  expect ruling(rule, [], inspected: 40) == "clear"
  expect ruling(rule, [], inspected: each(39, 101)) == "inspect 90-100"
  expect ruling(Rule { ..rule, look_back_days: 3 }, []) == "inspect 97-100"
}

test "a window begins and ends on working days, and with none the hive is refused" {
  rule = looking_back(:certificate_if_exposed, wait_days: 14)
  expect ruling(rule, [rot(50, 50)], off: [100, 95, 90, 91]) == "inspect 92-99"
  expect ruling(rule, [rot(83, 83)], off: [98, 100]) == "inspect 99-99"
  expect ruling(rule, [rot(83, 83)], off: [98, 99, 100]) == "refused"
  expect ruling(rule, [rot(83, 83)], inspected: 98, off: [98, 99, 100]) == "clear"
  expect ruling(Rule { ..rule, needs: :certificate, look_back_days: 1 }, [], off: [99, 100])
    == "refused"
}

test "the largest look-back and wait don't overflow" {
  most = u32.max_value()
  rule = Rule { hazard: "rot", needs: :certificate, look_back_days: most, wait_days: most }
  expect ruling(rule, []) == "inspect 90-100"
  expect ruling(rule, [rot(-700_000, -700_000)]) == "refused"
}

test "a certificate counts for the hives and hazards that it lists" {
  dates = last_inspections([
    Certificate { id: "new", hives: ["A"], hazards: ["rot", "mites"], date: day(9) },
    Certificate { id: "old", hives: ["A", "B"], hazards: ["rot"], date: day(5) },
  ])
  expect dates.size == 3
  expect dates.get(("A", "rot")) == day(9) and dates.get(("A", "mites")) == day(9)
  expect dates.get(("B", "rot")) == day(5)
}
