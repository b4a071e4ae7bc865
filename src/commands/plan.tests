// What `plan` prints, and how it exits.
import json
import server/scenarios { CommandResult, run_command, write_file }
import /src/clearance { Clearance }
import /src/records { Hive, Rule }
import ./helpers { change_records, leave_c1_at_mill_lane, route_of, take_week_off, with_tool }
import ./helpers { write_route }

const summer_plan: Str = embed "../../examples/summer-plan.txt"

fn expect_planned(load: Str, stops: [Str]) {
  expect run_command("plan records route --route")
    == CommandResult { exit_code: 1, stdout: json.encode(route_of(load, stops)) + "\n" }
}

fn expect_entry_to_end(ending: Str) {
  result = run_command("plan records route")
  expect result.exit_code == 1
    and result.stdout.ends_with("{ending}\n\nNo hive can make any stop.\n")
}

test "the sample route gives the sample plan" with scenarios {
  with_tool(() => {
    expect run_command("plan records summer") == CommandResult { exit_code: 1, stdout: summer_plan }
  })
}

test "a planned route can be saved and checked, and comes back unchanged" with scenarios {
  with_tool(() => {
    printed = run_command("plan records summer --route")
    write_file("route", printed.stdout)
    expect_planned("A1 A2 B1 B2 C1", ["apples 04-15", "clover 05-20", "heather 07-01 A1 A2 B1 B2"])
    expect run_command("plan records route --route") == printed

    checked = run_command("check records route").stdout
    expect checked.contains("Must stay: (none)\n") and summer_plan.ends_with("\n\n{checked}")
    expect run_command("plan records route")
      == CommandResult { exit_code: 1, stdout: "Left behind: (none)\n\n{checked}" }
  })
}

test "a plan as JSON, which exits as the given route would" with scenarios {
  with_tool(() => {
    write_route("A1 C1", ["heather 07-01", "heather 07-20"])
    expected = [
      `{"left_behind":[{"hive":"C1","site":"heather","arrive":"2027-07-01","waits_at":"home",`,
      `"findings":[{"hive":"C1","rule":{"hazard":"foulbrood","needs":"no_exposure",`,
      `"look_back_days":120,"wait_days":0},"exposure":{"source":{"type":"zone","id":"FB-1",`,
      `"hazard":"foulbrood"},"first":"2027-02-01","last":"2027-03-15","contact":"2027-03-15"}}],`,
      `"could_enter":"2027-07-14"}],"route":{"load":["A1","C1"],"stops":[{"site":"heather",`,
      `"arrive":"2027-07-01","hives":["A1"]},{"site":"heather","arrive":"2027-07-20"}]},`,
      `"clearance":{"verdict":"clear","may_travel":["A1","C1"],"travel_after_inspection":[],`,
      `"must_stay":[],"inspections":[],"stops":[{"site":"heather","region":"Highlands",`,
      `"arrive":"2027-07-01","hives":["A1"],"verdict":"clear","findings":[]},{"site":"heather",`,
      `"region":"Highlands","arrive":"2027-07-20","verdict":"clear","findings":[]}]}}`,
    ]
    expect run_command("plan records route --json")
      == CommandResult { exit_code: 1, stdout: expected.join("") + "\n" }

    write_route("A1 C1", ["heather 07-20"])
    later = run_command("plan records route")
    expect later.exit_code == 0
      and later.stdout.starts_with("Left behind: (none)\n\nThe load clears.")
  })
}

test "a plan may have nothing left of its route" with scenarios {
  with_tool(() => {
    leave_c1_at_mill_lane()
    write_route("C1", ["heather 07-01"])
    text = run_command("plan records route")
    expect text.exit_code == 1 and text.stdout.contains("waits at mill-lane, and there's no day")
    expect text.stdout.ends_with("\n\nNo hive can make any stop.\n")

    encoded = run_command("plan records route --json")
    expect encoded.exit_code == 1 and encoded.stdout.contains(`"waits_at":"mill-lane"`)
    expect not encoded.stdout.contains(each("route", "clearance", "could_enter"))
    expect run_command("plan records route --route") == CommandResult { exit_code: 1 }
  })
}

test "a hive waits at the stop where it was dropped off" with scenarios {
  with_tool(() => {
    write_route("A1 B1", ["apples 04-15", "clover 05-20 A1", "heather 07-01"])
    report = run_command("plan records route").stdout
    expect report.starts_with("Left behind\n  B1: can't enter heather on 2027-07-01\n")
    expect report.contains(
      "    waits at apples, and could enter on 2027-07-08\n"
        + "      inspect for hive-beetle on 2027-07-08\n\n"
    )
    expect report.contains("May travel: B1\n")
    expect_planned("A1 B1", ["apples 04-15", "clover 05-20 A1", "heather 07-01 A1"])
  })
}

test "a hive that's left behind is tried later with the history that it then has" with scenarios {
  with_tool(() => {
    leave_c1_at_mill_lane()
    write_route("A1 C1", ["cherries 04-15", "clover 05-20", "cherries 05-30", "cherries 06-04"])
    start = """
      Left behind
        C1: can't enter cherries on 2027-04-15
          refused, as an inspection for foulbrood would come too soon after the exposure
            in zone FB-1 from 2027-02-01 to 2027-04-15
          waits at mill-lane, and there's no day in the next 365 on which it could enter
        C1: can't enter cherries on 2027-05-30
          refused, as an inspection for foulbrood would come too soon after the exposure
            in zone FB-1 from 2027-02-01 to 2027-05-20
          waits at clover, and could enter on 2027-06-04
            inspect for foulbrood on 2027-06-04

      The load doesn't clear until it passes the inspections below.

      May travel: A1
      May travel after inspection: C1
      Must stay: (none)

      Inspections to arrange
        For foulbrood, on 2027-06-04: C1

      """
    expect run_command("plan records route").stdout.starts_with(start)
    expect run_command("check records route").stdout.contains("2027-05-30: needs inspection\n")
    expect_planned("A1 C1", [
      "cherries 04-15 A1", "clover 05-20", "cherries 05-30 A1", "cherries 06-04",
    ])
  })
}

test "hives share an entry only if it's the same, at the same stop" with scenarios {
  with_tool(() => {
    write_route("B1 C1 A1", ["apples 04-15", "heather 05-01", "heather 05-01 C1"])
    lines = run_command("plan records route").stdout.lines().filter(line => line.contains("can't"))
    expect lines.map(line => line.cut(':').0) == ["  B1", "  C1", "  A1", "  C1"]

    write_route("B2 A1 B1", ["apples 04-15", "heather 06-20"])
    expect run_command("plan records route").stdout
      .starts_with("Left behind\n  B2, A1, B1: can't enter heather on 2027-06-20\n")
  })
}

test "hives share an entry only if they need the same inspections" with scenarios {
  with_tool(() => {
    change_records(records => {
      records.hives.push(Hive { ..records.hives[4], id: "C2" })
      records.moves[1].hives.push("C2")
    })

    setback = """
      can't enter heather on 2027-07-01
          refused for exposure to foulbrood within 120 days
            in zone FB-1 from 2027-02-01 to 2027-03-15
          waits at clover, and could enter on 2027-07-14

      """
    inspection = "      inspect for hive-beetle from 2027-05-28 to 2027-07-14\n"
    write_route("C1 C2", ["apples 04-15 C1", "clover 05-20", "heather 07-01"])
    expect run_command("plan records route").stdout
      .starts_with("Left behind\n  C1: {setback}{inspection}  C2: {setback}\n")

    write_route("C1 C2", ["apples 04-15", "clover 05-20", "heather 07-01"])
    expect run_command("plan records route").stdout
      .starts_with("Left behind\n  C1, C2: {setback}{inspection}\n")
  })
}

test "an entry lists the inspections that its day calls for, if there are any" with scenarios {
  with_tool(() => {
    write_route("A2", ["apples 04-10"])
    expect_entry_to_end("could enter on 2027-04-12\n      inspect for foulbrood on 2027-04-12")

    write_route("C1", ["heather 07-01"])
    expect_entry_to_end("could enter on 2027-07-14")
    expect not run_command("plan records route --json").stdout.contains("to_arrange")

    take_week_off()
    write_route("A2", ["apples " + each("04-11", "04-12", "04-18")])
    expect_entry_to_end("could enter on 2027-04-19\n      inspect for foulbrood on 2027-04-19")
  })
}

test "an entry's inspections keep the rules' order, and repeat no line" with scenarios {
  with_tool(() => {
    change_records(records => {
      edit rules = records.regions[1].rules
      rules.insert(0, Rule { hazard: "hive-beetle", needs: :certificate, look_back_days: 5 })
      rules.push(Rule { ..rules[1], look_back_days: 90 })
    })

    write_route("A2", ["apples 04-10"])
    expect_entry_to_end(
      "could enter on 2027-04-12\n"
        + "      inspect for hive-beetle from 2027-04-07 to 2027-04-12\n"
        + "      inspect for foulbrood on 2027-04-12"
    )
  })
}

test "an entry has a line for each rule, even where one visit would do for two" with scenarios {
  with_tool(() => {
    rule = Rule { hazard: "foulbrood", needs: :certificate, look_back_days: 5 }
    change_records(records => records.regions[1].rules.push(rule))
    write_route("A2", ["apples 04-10"])
    expect_entry_to_end(
      "could enter on 2027-04-12\n"
        + "      inspect for foulbrood on 2027-04-12\n"
        + "      inspect for foulbrood from 2027-04-07 to 2027-04-12"
    )

    write_route("A2", ["apples 04-12"])
    expect run_command("check records route").stdout
      .contains("Inspections to arrange\n  For foulbrood, on 2027-04-12: A2\n\n")
  })
}

test "an entry's inspections in the JSON are check's findings for that day" with scenarios {
  with_tool(() => {
    write_route("C1", ["apples 04-15", "clover 05-20", "heather 07-14"])
    checked = json.decode<Clearance>(run_command("check records route --json").stdout)
    findings = checked.stops[2].findings
    expect findings.size == 1
    expect run_command("plan records summer --json").stdout
      .contains(`"could_enter":"2027-07-14","to_arrange":` + json.encode(findings) + "}]")
  })
}
