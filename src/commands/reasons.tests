// The reason and the cause that a report gives for holding a hive back.
import json
import server/scenarios { CommandResult, run_command }
import /src/clearance { Clearance }
import /src/planning { Plan }
import /src/records { Certificate, DaysOff, Hive, Name, Rule, Swap }
import /src/report
import ./helpers { change_records, in_2027, take_week_off, weekends_and, with_tool, write_days_off }
import ./helpers { write_records_with, write_route }

const too_soon: Str = "an inspection for foulbrood would come too soon after the exposure"
const no_working_day: Str = "there's no working day for an inspection for foulbrood"

fn add_late_swap(one: Name, other: Name) {
  change_records(records => records.swaps.push(Swap {
    hives: [one, other],
    date: in_2027("03-30"),
  }))
}

// Expects `check` and `plan` to give this cause for refusing the hive at the heather on 05-01.
fn expect_kept_out(hive: Str, cause: Str) {
  write_route(hive, ["heather 05-01"])
  refused = "refused for exposure to foulbrood within 120 days"
  expect run_command("check records route").stdout.contains("  {hive}: {refused}\n    {cause}\n")
  expect run_command("plan records route").stdout.contains("    {refused}\n      {cause}\n")
}

// The report of a plan that the command printed as JSON.
fn saved_plan_report() -> Text {
  report.of_plan(json.decode_strict<Plan>(run_command("plan records route --json").stdout))
}

test "a report says when there's no time to inspect, or no recent certificate" with scenarios {
  with_tool(() => {
    write_route("A2", ["cherries 04-11"])
    expect run_command("check records route").stdout.contains("  A2: refused, as {too_soon}\n")

    write_records_with("certificate_if_exposed", "certificate")
    write_route("A1", ["cherries 04-11"])
    expect run_command("check records route").stdout.ends_with(
      "  A1: inspect for foulbrood from 2027-04-01 to 2027-04-11\n    no certificate within 180 days\n"
    )
  })
}

test "a hive must stay if its wait ends too late for a working day" with scenarios {
  with_tool(() => {
    write_days_off(weekends_and("04-12"))
    write_route("A2", ["apples 04-12"])
    report = run_command("check records route").stdout
    expect report.contains("Must stay: A2\n") and not report.contains("Inspections to arrange")
    expect report.contains("  A2: refused, as {no_working_day}\n")
  })
}

test "the wait is blamed only if it lasts through the day of arrival" with scenarios {
  with_tool(() => {
    (arrive, why) = each(("04-11", too_soon), ("04-12", no_working_day), ("04-18", no_working_day))
    take_week_off()
    write_route("A2", ["apples {arrive}"])
    result = run_command(each("check", "plan") + " records route")
    expect result.exit_code == 1 and result.stdout.contains(" refused, as {why}\n")
  })
}

test "a refusal doesn't blame a wait that's over, or an exposure that there wasn't" with scenarios {
  with_tool(() => {
    change_records(records => {
      records.days_off = DaysOff { weekdays: [:thursday] }
      records.regions[1].rules[0].needs = :certificate
      records.regions[1].rules[0].wait_days = 3
    })

    write_route("A1 A2", ["apples 04-01"])
    refused = "refused, as {no_working_day}\n"
    report = run_command("check records route").stdout
    expect report.contains("  A1: {refused}    no certificate within 180 days\n")
    expect report.contains("  A2: {refused}    frames from B1 on 2027-03-28")

    change_records(records => records.regions[1].rules[0].wait_days = 4)
    expect run_command("check records route").stdout.contains("  A2: refused, as an inspection")
  })
}

test "a weekend can leave no day for a certificate that every hive needs" with scenarios {
  with_tool(() => {
    write_days_off(weekends_and("05-31"))
    rule = Rule { hazard: "foulbrood", needs: :certificate, look_back_days: 1 }
    change_records(records => records.regions[2].rules.push(rule))
    write_route("A1", ["clover 05-29"])
    expect run_command("check records route").stdout.contains("For foulbrood, on 2027-05-28: A1\n")

    write_route("A1", ["clover 05-30"])
    report = """
      Left behind
        A1: can't enter clover on 2027-05-30
          refused, as {no_working_day}
            no certificate within 1 day
          waits at home, and could enter on 2027-06-01
            inspect for foulbrood on 2027-06-01

      No hive can make any stop.

      """
    expect run_command("plan records route") == CommandResult { exit_code: 1, stdout: report }
  })
}

test "a newly bought hive is refused for the time before its records, though it's certified"
    with scenarios {
  with_tool(() => {
    change_records(records => {
      hazards = records.hazards
      records.hives.push(Hive { id: "N1", site: "home", since: in_2027("03-25") })
      records.certificates.push(Certificate {
        id: "V",
        hives: ["N1"],
        hazards,
        date: in_2027("03-26"),
      })
    })

    write_route("N1", ["heather 07-01"])
    report = """
      Left behind
        N1: can't enter heather on 2027-07-01
          refused for exposure to foulbrood within 120 days
            somewhere unrecorded until 2027-03-25
          waits at home, and could enter on 2027-07-24

      No hive can make any stop.

      """
    expect run_command("plan records route") == CommandResult { exit_code: 1, stdout: report }

    write_route("N1", ["heather 07-24"])
    later = run_command("check records route")
    expect later.exit_code == 0 and later.stdout.starts_with("The load clears.")
  })
}

test "a no_exposure rule gives the exposure that keeps the hive out longest" with scenarios {
  with_tool(() => {
    add_late_swap("C1", "B1")
    expect_kept_out("C1", "in zone FB-1 from 2027-02-01 to 2027-03-15")
    expect run_command(each("check", "plan") + " records route --json").stdout
      .contains(`"first":"2027-02-01","last":"2027-03-15","contact":"2027-03-15"}`)
  })
}

test "the time before a partner's records may be what keeps a hive out longest" with scenarios {
  with_tool(() => {
    (since, cause) = each(
      ("03-10", "in zone FB-1 from 2027-02-01 to 2027-03-15"),
      ("03-20", "frames from N1 on 2027-03-30, last somewhere unrecorded on 2027-03-20"),
    )
    bought = Hive { id: "N1", site: "home", since: in_2027(since) }
    change_records(records => records.hives.push(bought))
    add_late_swap("C1", "N1")
    expect_kept_out("C1", cause)
  })
}

test "of exposures that keep a hive out equally long, the last to reach it is given"
    with scenarios {
  with_tool(() => {
    add_late_swap("B1", "B2")
    expect_kept_out("B1", "frames from B2 on 2027-03-30, last in zone FB-1 on 2027-02-10")
  })
}

test "any other rule gives the last exposure to reach the hive" with scenarios {
  with_tool(() => {
    add_late_swap("C1", "B1")
    write_route("C1", ["apples 04-15"])
    expect run_command(each("check", "plan") + " records route").stdout.ends_with(
      "  C1: inspect for foulbrood from 2027-04-14 to 2027-04-15\n"
        + "    frames from B1 on 2027-03-30, last in zone FB-1 on 2027-02-10\n"
    )
  })
}

test "a saved answer is worded as the original is" with scenarios {
  with_tool(() => {
    arrive = each("04-10", "04-11", "04-12", "04-18")
    if arrive != "04-10" { take_week_off() }
    write_route("A2", ["apples {arrive}"])

    saved = json.decode_strict<Clearance>(run_command("check records route --json").stdout)
    expect report.of_clearance(saved) == run_command("check records route").stdout
    expect saved_plan_report() == run_command("plan records route").stdout
  })
}

test "a saved plan names a hive once in an entry, though two stops have one site and date"
    with scenarios {
  with_tool(() => {
    write_route("C1", ["heather 05-01", "heather 05-01"])
    expect saved_plan_report().starts_with("Left behind\n  C1: can't enter heather on 2027-05-01\n")
  })
}
