import server/scenarios { CommandResult, run_command, write_file }
import ./clearance { Clearance }
import ./commands/helpers { bad_input, change_records, in_2027, leave_c1_at_mill_lane, route_of }
import ./commands/helpers { take_week_off, weekends_and, with_tool, write_days_off }
import ./commands/helpers { write_records_with, write_route }
import ./planning { Plan }
import ./records { Certificate, DaysOff, Hive, Name, Rule, Stop, Swap }
import ./samples { sample_records, sample_route }

const summer_report: Str = embed "../examples/summer.txt"
const summer_plan: Str = embed "../examples/summer-plan.txt"

const weekends: Str = `{"weekdays": ["saturday", "sunday"]}`

const too_soon: Str = "an inspection for foulbrood would come too soon after the exposure"
const no_working_day: Str = "there's no working day for an inspection for foulbrood"

test "the sample route gives the sample report" with scenarios {
  with_tool(() => {
    expect run_command("check records summer")
      == CommandResult { exit_code: 1, stdout: summer_report }
  })
}

test "only a load that clears exits with 0" with scenarios {
  with_tool(() => {
    write_route("B1", ["cherries 04-15"])
    report = """
      The load clears.

      May travel: B1
      May travel after inspection: (none)
      Must stay: (none)

      Stop 1, cherries in Orchard Valley on 2027-04-15: clear

      """
    expect run_command("check records route") == CommandResult { stdout: report }

    write_route("B2", ["cherries 04-01"])
    held = run_command("check records route")
    expect held.exit_code == 1 and held.stdout.starts_with("The load doesn't clear until it passes")
    expect held.stdout.contains("  For foulbrood, on 2027-04-01: B2\n")
  })
}

test "a report says when there's no time to inspect, or no recent certificate" with scenarios {
  with_tool(() => {
    write_route("A2", ["cherries 04-11"])
    expect run_command("check records route").stdout.contains("  A2: refused, as {too_soon}\n")

    write_records_with("certificate_if_exposed", "certificate")
    write_route("A1", ["cherries 04-11"])
    expect run_command("check records route").stdout.ends_with(
      "  A1: inspect for foulbrood from 2027-04-01 to 2027-04-11\n    no certificate within 180 days\n"
    )
  })
}

test "a clearance as JSON" with scenarios {
  with_tool(() => {
    write_route("B2", ["cherries 04-15"])
    expected = [
      `{"verdict":"needs_inspection","may_travel":[],"travel_after_inspection":["B2"],`,
      `"must_stay":[],"inspections":[{"hazard":"foulbrood","hives":["B2"],`,
      `"window":{"first":"2027-04-01","last":"2027-04-15"}}],`,
      `"stops":[{"site":"cherries","region":"Orchard Valley","arrive":"2027-04-15",`,
      `"verdict":"needs_inspection","findings":[{"hive":"B2","rule":{"hazard":"foulbrood",`,
      `"needs":"certificate_if_exposed","look_back_days":180,"wait_days":14},`,
      `"exposure":{"source":{"type":"zone","id":"FB-1","hazard":"foulbrood"},"first":"2027-02-01",`,
      `"last":"2027-02-10","contact":"2027-02-10","inherited_from":"B1"},`,
      `"inspect":{"first":"2027-04-01","last":"2027-04-15"}}]}]}`,
    ]
    expect run_command("check records route --json")
      == CommandResult { exit_code: 1, stdout: expected.join("") + "\n" }
  })
}

test "a hive's history" with scenarios {
  with_tool(() => {
    expected = """
      A2
        any hazard: somewhere unrecorded until 2026-03-01
        any hazard: frames from B1 on 2027-03-28, last somewhere unrecorded on 2026-03-01
        foulbrood: frames from B1 on 2027-03-28, last in zone FB-1 on 2027-02-10

      """
    expect run_command("history records A2") == CommandResult { stdout: expected }
    expect run_command("history records A1 --json").stdout.trim()
      == `[{"source":{"type":"unrecorded"},"first":"2026-03-01","last":"2026-03-01","contact":"2026-03-01"}]`
  })
}

test "bad input exits with 2, and gives no verdict" with scenarios {
  with_tool(() => {
    expect run_command("check missing summer") == bad_input("missing: no such file or folder")
    expect run_command("history records Z9") == bad_input("there is no hive Z9")
    expect run_command("check records").exit_code == 2

    write_route("Z9", ["cherries 04-15"])
    expect run_command("check records route") == bad_input("route: load: there is no hive Z9")
    write_file("route", sample_route.replace("2027-04-15", "soon"))
    expect run_command("check records route")
      == bad_input(`route: "stops[0].arrive": must be a date, such as 2027-03-01`)

    write_records_with("2027-03-10", "2028-03-10")
    expect run_command("check records summer")
      == bad_input("records: certificates[0]: 2028-03-10 is after as_of")
  })
}

test "a hive picks up nothing at a stop that it doesn't make" with scenarios {
  with_tool(() => {
    write_route("A1 A2", ["apples 04-15 A2", "clover 05-20", "heather 07-01"])
    report = """
      The load doesn't clear until it passes the inspections below.

      May travel: A1
      May travel after inspection: A2
      Must stay: (none)

      Inspections to arrange
        For foulbrood, from 2027-04-12 to 2027-04-15: A2
        For hive-beetle, from 2027-05-28 to 2027-07-01: A2

      Stop 1, apples in Orchard Valley on 2027-04-15: needs inspection
        Hives: A2
        A2: inspect for foulbrood from 2027-04-12 to 2027-04-15
          frames from B1 on 2027-03-28, last in zone FB-1 on 2027-02-10

      Stop 2, clover in Downs on 2027-05-20: clear

      Stop 3, heather in Highlands on 2027-07-01: needs inspection
        A2: inspect for hive-beetle from 2027-05-28 to 2027-07-01
          in zone HB-7 from 2027-04-15 to 2027-05-20

      """
    expect run_command("check records route") == CommandResult { exit_code: 1, stdout: report }
  })
}

test "a hive that's dropped off meets that site's zones until it's picked up" with scenarios {
  with_tool(() => {
    write_route("A1 B1", ["apples 04-15", "clover 05-20 A1", "heather 07-01"])
    report = run_command("check records route").stdout
    expect report.contains("Must stay: B1\n")
    expect report.contains("  For hive-beetle, from 2027-05-28 to 2027-07-01: A1\n")
    expect report.ends_with("    in zone HB-7 from 2027-04-15 to 2027-06-30\n")
  })
}

test "a hive stands where its records leave it until its own first stop" with scenarios {
  with_tool(() => {
    leave_c1_at_mill_lane()
    write_route("A1 C1", ["clover 04-05 A1", "clover 05-01 C1", "cherries 05-20"])
    report = run_command("check records route").stdout
    expect report.contains("May travel: A1\nMay travel after inspection: C1\n")
    expect report.contains("  For foulbrood, from 2027-05-16 to 2027-05-20: C1\n")
    expect report.ends_with("    in zone FB-1 from 2027-02-01 to 2027-05-01\n")
  })
}

test "a stop's hives are given in the load's order, even if they're all of it" with scenarios {
  with_tool(() => {
    write_route("A2 A1", ["clover 05-20 A1 A2"])
    expect run_command("check records route").stdout.ends_with(": clear\n  Hives: A2, A1\n")
    expect run_command("check records route --json").stdout
      .contains(`"arrive":"2027-05-20","hives":["A2","A1"],"verdict":"clear"`)
  })
}

test "a stop's hives have to share out the load" with scenarios {
  with_tool(() => {
    (hives, problem) = each(
      ("", "stops[0]: it lists too few hives"),
      (`"A1","A2","A1"`, "stops[0]: A1 appears twice"),
      (`"A1","A2","B1"`, "stops[0]: B1 is not in the load"),
      (`"A1"`, "load: A2 makes no stop"),
    )
    stop = `{"site":"clover","arrive":"2027-05-20","hives":[` + hives + "]}"
    write_file("route", `{"load":["A1","A2"],"stops":[` + stop + "]}")
    expect run_command(each("check", "plan") + " records route") == bad_input("route: {problem}")
  })
}

fn expect_planned(load: Str, stops: [Str]) {
  expect run_command("plan records route --route")
    == CommandResult { exit_code: 1, stdout: json.encode(route_of(load, stops)) + "\n" }
}

test "the sample route gives the sample plan" with scenarios {
  with_tool(() => {
    expect run_command("plan records summer") == CommandResult { exit_code: 1, stdout: summer_plan }
  })
}

test "a planned route can be saved and checked, and comes back unchanged" with scenarios {
  with_tool(() => {
    printed = run_command("plan records summer --route")
    write_file("route", printed.stdout)
    expect_planned("A1 A2 B1 B2 C1", ["apples 04-15", "clover 05-20", "heather 07-01 A1 A2 B1 B2"])
    expect run_command("plan records route --route") == printed

    checked = run_command("check records route").stdout
    expect checked.contains("Must stay: (none)\n") and summer_plan.ends_with("\n\n{checked}")
    expect run_command("plan records route")
      == CommandResult { exit_code: 1, stdout: "Left behind: (none)\n\n{checked}" }
  })
}

test "a hive waits at the stop where it was dropped off" with scenarios {
  with_tool(() => {
    write_route("A1 B1", ["apples 04-15", "clover 05-20 A1", "heather 07-01"])
    report = run_command("plan records route").stdout
    expect report.starts_with("Left behind\n  B1: can't enter heather on 2027-07-01\n")
    expect report.contains(
      "    waits at apples, and could enter on 2027-07-08\n"
        + "      inspect for hive-beetle on 2027-07-08\n\n"
    )
    expect report.contains("May travel: B1\n")
    expect_planned("A1 B1", ["apples 04-15", "clover 05-20 A1", "heather 07-01 A1"])
  })
}

test "a plan as JSON, which exits as the given route would" with scenarios {
  with_tool(() => {
    write_route("A1 C1", ["heather 07-01", "heather 07-20"])
    expected = [
      `{"left_behind":[{"hive":"C1","site":"heather","arrive":"2027-07-01","waits_at":"home",`,
      `"findings":[{"hive":"C1","rule":{"hazard":"foulbrood","needs":"no_exposure",`,
      `"look_back_days":120,"wait_days":0},"exposure":{"source":{"type":"zone","id":"FB-1",`,
      `"hazard":"foulbrood"},"first":"2027-02-01","last":"2027-03-15","contact":"2027-03-15"}}],`,
      `"could_enter":"2027-07-14"}],"route":{"load":["A1","C1"],"stops":[{"site":"heather",`,
      `"arrive":"2027-07-01","hives":["A1"]},{"site":"heather","arrive":"2027-07-20"}]},`,
      `"clearance":{"verdict":"clear","may_travel":["A1","C1"],"travel_after_inspection":[],`,
      `"must_stay":[],"inspections":[],"stops":[{"site":"heather","region":"Highlands",`,
      `"arrive":"2027-07-01","hives":["A1"],"verdict":"clear","findings":[]},{"site":"heather",`,
      `"region":"Highlands","arrive":"2027-07-20","verdict":"clear","findings":[]}]}}`,
    ]
    expect run_command("plan records route --json")
      == CommandResult { exit_code: 1, stdout: expected.join("") + "\n" }

    write_route("A1 C1", ["heather 07-20"])
    later = run_command("plan records route")
    expect later.exit_code == 0
      and later.stdout.starts_with("Left behind: (none)\n\nThe load clears.")
  })
}

test "a hive that's left behind is tried later with the history that it then has" with scenarios {
  with_tool(() => {
    leave_c1_at_mill_lane()
    write_route("A1 C1", ["cherries 04-15", "clover 05-20", "cherries 05-30", "cherries 06-04"])
    start = """
      Left behind
        C1: can't enter cherries on 2027-04-15
          refused, as an inspection for foulbrood would come too soon after the exposure
            in zone FB-1 from 2027-02-01 to 2027-04-15
          waits at mill-lane, and there's no day in the next 365 on which it could enter
        C1: can't enter cherries on 2027-05-30
          refused, as an inspection for foulbrood would come too soon after the exposure
            in zone FB-1 from 2027-02-01 to 2027-05-20
          waits at clover, and could enter on 2027-06-04
            inspect for foulbrood on 2027-06-04

      The load doesn't clear until it passes the inspections below.

      May travel: A1
      May travel after inspection: C1
      Must stay: (none)

      Inspections to arrange
        For foulbrood, on 2027-06-04: C1

      """
    expect run_command("plan records route").stdout.starts_with(start)
    expect run_command("check records route").stdout.contains("2027-05-30: needs inspection\n")
    expect_planned("A1 C1", [
      "cherries 04-15 A1", "clover 05-20", "cherries 05-30 A1", "cherries 06-04",
    ])
  })
}

test "a plan may have nothing left of its route" with scenarios {
  with_tool(() => {
    leave_c1_at_mill_lane()
    write_route("C1", ["heather 07-01"])
    text = run_command("plan records route")
    expect text.exit_code == 1 and text.stdout.contains("waits at mill-lane, and there's no day")
    expect text.stdout.ends_with("\n\nNo hive can make any stop.\n")

    encoded = run_command("plan records route --json")
    expect encoded.exit_code == 1 and encoded.stdout.contains(`"waits_at":"mill-lane"`)
    expect not encoded.stdout.contains(each("route", "clearance", "could_enter"))
    expect run_command("plan records route --route") == CommandResult { exit_code: 1 }
  })
}

test "hives share an entry only if it's the same, at the same stop" with scenarios {
  with_tool(() => {
    write_route("B1 C1 A1", ["apples 04-15", "heather 05-01", "heather 05-01 C1"])
    lines = run_command("plan records route").stdout.lines().filter(line => line.contains("can't"))
    expect lines.map(line => line.cut(':').0) == ["  B1", "  C1", "  A1", "  C1"]

    write_route("B2 A1 B1", ["apples 04-15", "heather 06-20"])
    expect run_command("plan records route").stdout
      .starts_with("Left behind\n  B2, A1, B1: can't enter heather on 2027-06-20\n")
  })
}

test "--route goes only with plan, and not with --json" with scenarios {
  with_tool(() => {
    expect run_command("plan records summer --json --route")
      == bad_input("give --json or --route, but not both")
    expect run_command("check records summer --route").exit_code == 2
  })
}

test "days off that make no sense are refused by every command" with scenarios {
  with_tool(() => {
    unknown = `"days_off.weekdays[0]": must be monday, tuesday, wednesday, thursday, friday, `
      + "saturday or sunday"
    week = `"monday", "tuesday", "wednesday", "thursday", "friday", "saturday", "sunday"`
    (days_off, problem) = each(
      (`{"weekdays": ["Saturday"]}`, unknown),
      (`{"weekdays": ["sat"]}`, unknown),
      (`{"weekdays": ["sunday", "sunday"]}`, "days_off.weekdays: sunday appears twice"),
      (`{"weekdays": [` + week + "]}", "days_off.weekdays: all seven are off"),
      (`{"dates": ["2027-02-29"]}`, `"days_off.dates[0]": must be a date, such as 2027-03-01`),
      (`{"dates": ["2027-05-31", "2027-05-31"]}`, "days_off.dates: 2027-05-31 appears twice"),
      (`{"holidays": []}`, `"days_off": line 2: the name at column 16 isn't allowed here`),
    )
    write_days_off(days_off)
    expect run_command(each("check records summer", "plan records summer", "history records A2"))
      == bad_input("records: {problem}")
  })
}

test "days off change nothing unless a range begins or ends on one" with scenarios {
  with_tool(() => {
    command = each("check records summer", "plan records summer", "history records A2")
      + each("", " --json")
    before = run_command(command)
    write_days_off(each(weekends, `{}`, `{"weekdays": [], "dates": []}`))
    expect run_command(command) == before
  })
}

test "every range begins after the holidays and the weekend between them" with scenarios {
  with_tool(() => {
    command = each("check", "plan") + " records summer" + each("", " --json")
    before = run_command(command).stdout
    write_days_off(weekends_and("05-31 05-28"))
    expect before.count("2027-05-28") >= 2
    expect run_command(command)
      == CommandResult { exit_code: 1, stdout: before.replace("2027-05-28", "2027-06-01") }
  })
}

test "a hive may arrive on a day off, and is inspected by the last working day" with scenarios {
  with_tool(() => {
    write_days_off(weekends)
    write_route("A2", ["apples 04-18"])
    report = """
      The load doesn't clear until it passes the inspections below.

      May travel: (none)
      May travel after inspection: A2
      Must stay: (none)

      Inspections to arrange
        For foulbrood, from 2027-04-12 to 2027-04-16: A2

      Stop 1, apples in Orchard Valley on 2027-04-18: needs inspection
        A2: inspect for foulbrood from 2027-04-12 to 2027-04-16
          frames from B1 on 2027-03-28, last in zone FB-1 on 2027-02-10

      """
    expect run_command("check records route") == CommandResult { exit_code: 1, stdout: report }
  })
}

test "days off may leave one day, or put off the first" with scenarios {
  with_tool(() => {
    write_days_off(`{"weekdays": ["tuesday", "thursday"], "dates": ["2027-04-12"]}`)
    write_route("A2", ["apples 04-15"])
    expect run_command("check records route").stdout.contains("For foulbrood, on 2027-04-14: A2\n")

    write_days_off(weekends_and("04-01 04-02 04-03 01-01"))
    write_route("B2", ["apples 04-15"])
    expect run_command("check records route").stdout
      .contains("For foulbrood, from 2027-04-05 to 2027-04-15: B2\n")
  })
}

test "a certificate on record is good though it's dated on a day off" with scenarios {
  with_tool(() => {
    write_days_off(weekends)
    issued = Certificate { id: "V", hives: ["B2"], hazards: ["foulbrood"], date: in_2027("03-28") }
    change_records(records => records.certificates.push(issued))
    write_route("B2", ["apples 04-18"])
    result = run_command("check records route")
    expect result.exit_code == 0 and result.stdout.starts_with("The load clears.")
  })
}

test "a hive must stay if its wait ends too late for a working day" with scenarios {
  with_tool(() => {
    write_days_off(weekends_and("04-12"))
    write_route("A2", ["apples 04-12"])
    report = run_command("check records route").stdout
    expect report.contains("Must stay: A2\n") and not report.contains("Inspections to arrange")
    expect report.contains("  A2: refused, as {no_working_day}\n")
  })
}

test "a refusal doesn't blame a wait that's over, or an exposure that there wasn't" with scenarios {
  with_tool(() => {
    change_records(records => {
      records.days_off = DaysOff { weekdays: [:thursday] }
      records.regions[1].rules[0].needs = :certificate
      records.regions[1].rules[0].wait_days = 3
    })

    write_route("A1 A2", ["apples 04-01"])
    refused = "refused, as {no_working_day}\n"
    report = run_command("check records route").stdout
    expect report.contains("  A1: {refused}    no certificate within 180 days\n")
    expect report.contains("  A2: {refused}    frames from B1 on 2027-03-28")

    change_records(records => records.regions[1].rules[0].wait_days = 4)
    expect run_command("check records route").stdout.contains("  A2: refused, as an inspection")
  })
}

test "a slip that would have no effect is refused by every command" with scenarios {
  with_tool(() => {
    (original, slip, problem) = each(
      (`["C1"]`, "[]", "moves[1]: it lists too few hives"),
      (`["A2", "B1"], "hazards"`, `[], "hazards"`, "certificates[0]: it lists too few hives"),
      (`["foulbrood"]`, "[]", "certificates[0]: it lists no hazards"),
      ("120", `120, "wait_days": 1`, "regions[3].rules[0]: a no_exposure rule can't have a wait"),
    )
    write_records_with(original, slip)
    expect run_command(each("check records summer", "plan records summer", "history records A2"))
      == bad_input("records: {problem}")
  })
}

test "a no_exposure rule may say that it has no wait" with scenarios {
  with_tool(() => {
    write_records_with("120", `120, "wait_days": 0`)
    write_route("C1", ["heather 07-14"])
    result = run_command("check records route")
    expect result.exit_code == 0 and result.stdout.starts_with("The load clears.")
  })
}

fn add_late_swap(one: Name, other: Name) {
  change_records(records => records.swaps.push(Swap {
    hives: [one, other],
    date: in_2027("03-30"),
  }))
}

// Expects `check` and `plan` to give this cause for refusing the hive at the heather on 05-01.
fn expect_kept_out(hive: Str, cause: Str) {
  write_route(hive, ["heather 05-01"])
  refused = "refused for exposure to foulbrood within 120 days"
  expect run_command("check records route").stdout.contains("  {hive}: {refused}\n    {cause}\n")
  expect run_command("plan records route").stdout.contains("    {refused}\n      {cause}\n")
}

test "a no_exposure rule gives the exposure that keeps the hive out longest" with scenarios {
  with_tool(() => {
    add_late_swap("C1", "B1")
    expect_kept_out("C1", "in zone FB-1 from 2027-02-01 to 2027-03-15")
    expect run_command(each("check", "plan") + " records route --json").stdout
      .contains(`"first":"2027-02-01","last":"2027-03-15","contact":"2027-03-15"}`)
  })
}

test "any other rule gives the last exposure to reach the hive" with scenarios {
  with_tool(() => {
    add_late_swap("C1", "B1")
    write_route("C1", ["apples 04-15"])
    expect run_command(each("check", "plan") + " records route").stdout.ends_with(
      "  C1: inspect for foulbrood from 2027-04-14 to 2027-04-15\n"
        + "    frames from B1 on 2027-03-30, last in zone FB-1 on 2027-02-10\n"
    )
  })
}

test "the time before a partner's records may be what keeps a hive out longest" with scenarios {
  with_tool(() => {
    (since, cause) = each(
      ("03-10", "in zone FB-1 from 2027-02-01 to 2027-03-15"),
      ("03-20", "frames from N1 on 2027-03-30, last somewhere unrecorded on 2027-03-20"),
    )
    bought = Hive { id: "N1", site: "home", since: in_2027(since) }
    change_records(records => records.hives.push(bought))
    add_late_swap("C1", "N1")
    expect_kept_out("C1", cause)
  })
}

test "of exposures that keep a hive out equally long, the last to reach it is given"
    with scenarios {
  with_tool(() => {
    add_late_swap("B1", "B2")
    expect_kept_out("B1", "frames from B2 on 2027-03-30, last in zone FB-1 on 2027-02-10")
  })
}

test "the wait is blamed only if it lasts through the day of arrival" with scenarios {
  with_tool(() => {
    (arrive, why) = each(("04-11", too_soon), ("04-12", no_working_day), ("04-18", no_working_day))
    take_week_off()
    write_route("A2", ["apples {arrive}"])
    result = run_command(each("check", "plan") + " records route")
    expect result.exit_code == 1 and result.stdout.contains(" refused, as {why}\n")
  })
}

// The report of a plan that the command printed as JSON.
fn saved_plan_report() -> Text {
  report.of_plan(json.decode_strict<Plan>(run_command("plan records route --json").stdout))
}

test "a saved answer is worded as the original is" with scenarios {
  with_tool(() => {
    arrive = each("04-10", "04-11", "04-12", "04-18")
    if arrive != "04-10" { take_week_off() }
    write_route("A2", ["apples {arrive}"])

    saved = json.decode_strict<Clearance>(run_command("check records route --json").stdout)
    expect report.of_clearance(saved) == run_command("check records route").stdout
    expect saved_plan_report() == run_command("plan records route").stdout
  })
}

test "a saved plan names a hive once in an entry, though two stops have one site and date"
    with scenarios {
  with_tool(() => {
    write_route("C1", ["heather 05-01", "heather 05-01"])
    expect saved_plan_report().starts_with("Left behind\n  C1: can't enter heather on 2027-05-01\n")
  })
}

fn expect_entry_to_end(ending: Str) {
  result = run_command("plan records route")
  expect result.exit_code == 1
    and result.stdout.ends_with("{ending}\n\nNo hive can make any stop.\n")
}

test "an entry lists the inspections that its day calls for, if there are any" with scenarios {
  with_tool(() => {
    write_route("A2", ["apples 04-10"])
    expect_entry_to_end("could enter on 2027-04-12\n      inspect for foulbrood on 2027-04-12")

    write_route("C1", ["heather 07-01"])
    expect_entry_to_end("could enter on 2027-07-14")
    expect not run_command("plan records route --json").stdout.contains("to_arrange")

    take_week_off()
    write_route("A2", ["apples " + each("04-11", "04-12", "04-18")])
    expect_entry_to_end("could enter on 2027-04-19\n      inspect for foulbrood on 2027-04-19")
  })
}

test "an entry's inspections keep the rules' order, and repeat no line" with scenarios {
  with_tool(() => {
    change_records(records => {
      edit rules = records.regions[1].rules
      rules.insert(0, Rule { hazard: "hive-beetle", needs: :certificate, look_back_days: 5 })
      rules.push(Rule { ..rules[1], look_back_days: 90 })
    })

    write_route("A2", ["apples 04-10"])
    expect_entry_to_end(
      "could enter on 2027-04-12\n"
        + "      inspect for hive-beetle from 2027-04-07 to 2027-04-12\n"
        + "      inspect for foulbrood on 2027-04-12"
    )
  })
}

test "an entry's inspections in the JSON are check's findings for that day" with scenarios {
  with_tool(() => {
    write_route("C1", ["apples 04-15", "clover 05-20", "heather 07-14"])
    checked = json.decode<Clearance>(run_command("check records route --json").stdout)
    findings = checked.stops[2].findings
    expect findings.size == 1
    expect run_command("plan records summer --json").stdout
      .contains(`"could_enter":"2027-07-14","to_arrange":` + json.encode(findings) + "}]")
  })
}
