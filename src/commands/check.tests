// What `check` prints, and how it exits.
import server/scenarios { CommandResult, run_command }
import ./helpers { leave_c1_at_mill_lane, with_tool, write_records_with, write_route }

const summer_report: Str = embed "../../examples/summer.txt"

test "the sample route gives the sample report" with scenarios {
  with_tool(() => {
    expect run_command("check records summer")
      == CommandResult { exit_code: 1, stdout: summer_report }
  })
}

test "only a load that clears exits with 0" with scenarios {
  with_tool(() => {
    write_route("B1", ["cherries 04-15"])
    report = """
      The load clears.

      May travel: B1
      May travel after inspection: (none)
      Must stay: (none)

      Stop 1, cherries in Orchard Valley on 2027-04-15: clear

      """
    expect run_command("check records route") == CommandResult { stdout: report }

    write_route("B2", ["cherries 04-01"])
    held = run_command("check records route")
    expect held.exit_code == 1 and held.stdout.starts_with("The load doesn't clear until it passes")
    expect held.stdout.contains("  For foulbrood, on 2027-04-01: B2\n")
  })
}

test "a clearance as JSON" with scenarios {
  with_tool(() => {
    write_route("B2", ["cherries 04-15"])
    expected = [
      `{"verdict":"needs_inspection","may_travel":[],"travel_after_inspection":["B2"],`,
      `"must_stay":[],"inspections":[{"hazard":"foulbrood","hives":["B2"],`,
      `"window":{"first":"2027-04-01","last":"2027-04-15"}}],`,
      `"stops":[{"site":"cherries","region":"Orchard Valley","arrive":"2027-04-15",`,
      `"verdict":"needs_inspection","findings":[{"hive":"B2","rule":{"hazard":"foulbrood",`,
      `"needs":"certificate_if_exposed","look_back_days":180,"wait_days":14},`,
      `"exposure":{"source":{"type":"zone","id":"FB-1","hazard":"foulbrood"},"first":"2027-02-01",`,
      `"last":"2027-02-10","contact":"2027-02-10","inherited_from":"B1"},`,
      `"inspect":{"first":"2027-04-01","last":"2027-04-15"}}]}]}`,
    ]
    expect run_command("check records route --json")
      == CommandResult { exit_code: 1, stdout: expected.join("") + "\n" }
  })
}

test "a no_exposure rule may say that it has no wait" with scenarios {
  with_tool(() => {
    write_records_with("120", `120, "wait_days": 0`)
    write_route("C1", ["heather 07-14"])
    result = run_command("check records route")
    expect result.exit_code == 0 and result.stdout.starts_with("The load clears.")
  })
}

test "a hive picks up nothing at a stop that it doesn't make" with scenarios {
  with_tool(() => {
    write_route("A1 A2", ["apples 04-15 A2", "clover 05-20", "heather 07-01"])
    report = """
      The load doesn't clear until it passes the inspections below.

      May travel: A1
      May travel after inspection: A2
      Must stay: (none)

      Inspections to arrange
        For foulbrood, from 2027-04-12 to 2027-04-15: A2
        For hive-beetle, from 2027-05-28 to 2027-07-01: A2

      Stop 1, apples in Orchard Valley on 2027-04-15: needs inspection
        Hives: A2
        A2: inspect for foulbrood from 2027-04-12 to 2027-04-15
          frames from B1 on 2027-03-28, last in zone FB-1 on 2027-02-10

      Stop 2, clover in Downs on 2027-05-20: clear

      Stop 3, heather in Highlands on 2027-07-01: needs inspection
        A2: inspect for hive-beetle from 2027-05-28 to 2027-07-01
          in zone HB-7 from 2027-04-15 to 2027-05-20

      """
    expect run_command("check records route") == CommandResult { exit_code: 1, stdout: report }
  })
}

test "a hive that's dropped off meets that site's zones until it's picked up" with scenarios {
  with_tool(() => {
    write_route("A1 B1", ["apples 04-15", "clover 05-20 A1", "heather 07-01"])
    report = run_command("check records route").stdout
    expect report.contains("Must stay: B1\n")
    expect report.contains("  For hive-beetle, from 2027-05-28 to 2027-07-01: A1\n")
    expect report.ends_with("    in zone HB-7 from 2027-04-15 to 2027-06-30\n")
  })
}

test "a hive stands where its records leave it until its own first stop" with scenarios {
  with_tool(() => {
    leave_c1_at_mill_lane()
    write_route("A1 C1", ["clover 04-05 A1", "clover 05-01 C1", "cherries 05-20"])
    report = run_command("check records route").stdout
    expect report.contains("May travel: A1\nMay travel after inspection: C1\n")
    expect report.contains("  For foulbrood, from 2027-05-16 to 2027-05-20: C1\n")
    expect report.ends_with("    in zone FB-1 from 2027-02-01 to 2027-05-01\n")
  })
}

test "a stop's hives are given in the load's order, even if they're all of it" with scenarios {
  with_tool(() => {
    write_route("A2 A1", ["clover 05-20 A1 A2"])
    expect run_command("check records route").stdout.ends_with(": clear\n  Hives: A2, A1\n")
    expect run_command("check records route --json").stdout
      .contains(`"arrive":"2027-05-20","hives":["A2","A1"],"verdict":"clear"`)
  })
}
