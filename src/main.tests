import server/scenarios { CommandResult, run_command, write_file }
import ./samples { sample_records, sample_route }

const summer_report: Str = embed "../examples/summer.txt"

fn with_tool(scene: fn()) {
  files = [("records", sample_records), ("summer", sample_route)]
  scenarios.run(main, autostart: false, files: files.map(x => (x.0, x.1.bytes)), scene)
}

fn write_route(hive: Str, stops: [(Str, Str)]) {
  listed = stops.map(((site, date)) => `{"site":"` + site + `","arrive":"` + date + `"}`).join(",")
  write_file("route", `{"load":["` + hive + `"],"stops":[` + listed + "]}")
}

fn refusal(message: Str) -> CommandResult {
  CommandResult { exit_code: 2, stderr: "hive-clearance: {message}\n" }
}

test "the sample route gives the sample report" with scenarios {
  with_tool(() => {
    expect run_command("check records summer")
      == CommandResult { exit_code: 1, stdout: summer_report }
  })
}

test "only a load that clears exits with 0" with scenarios {
  with_tool(() => {
    write_route("B1", [("cherries", "2027-04-15")])
    report = """
      The load clears.

      May travel: B1
      May travel after inspection: (none)
      Must stay: (none)

      Stop 1, cherries in Orchard Valley on 2027-04-15: clear

      """
    expect run_command("check records route") == CommandResult { stdout: report }

    write_route("B2", [("cherries", "2027-04-01")])
    held = run_command("check records route")
    expect held.exit_code == 1 and held.stdout.starts_with("The load doesn't clear until it passes")
    expect held.stdout.contains("  For foulbrood, on 2027-04-01: B2\n")
  })
}

test "a report says when there's no time to inspect, or no recent certificate" with scenarios {
  with_tool(() => {
    write_route("A2", [("cherries", "2027-04-11")])
    expect run_command("check records route").stdout.contains(
      "  A2: refused, as an inspection for foulbrood would come too soon after the exposure\n"
    )

    write_file("records", sample_records.replace("certificate_if_exposed", "certificate"))
    write_route("A1", [("cherries", "2027-04-11")])
    expect run_command("check records route").stdout.ends_with(
      "  A1: inspect for foulbrood from 2027-04-01 to 2027-04-11\n    no certificate within 180 days\n"
    )
  })
}

test "a clearance as JSON" with scenarios {
  with_tool(() => {
    write_route("B2", [("cherries", "2027-04-15")])
    expected = [
      `{"verdict":"needs_inspection","may_travel":[],"travel_after_inspection":["B2"],`,
      `"must_stay":[],"inspections":[{"hazard":"foulbrood","hives":["B2"],`,
      `"window":{"first":"2027-04-01","last":"2027-04-15"}}],`,
      `"stops":[{"site":"cherries","region":"Orchard Valley","arrive":"2027-04-15",`,
      `"verdict":"needs_inspection","findings":[{"hive":"B2","rule":{"hazard":"foulbrood",`,
      `"needs":"certificate_if_exposed","look_back_days":180,"wait_days":14},`,
      `"exposure":{"source":{"type":"zone","id":"FB-1","hazard":"foulbrood"},"first":"2027-02-01",`,
      `"last":"2027-02-10","contact":"2027-02-10","inherited_from":"B1"},`,
      `"inspect":{"first":"2027-04-01","last":"2027-04-15"}}]}]}`,
    ]
    expect run_command("check records route --json")
      == CommandResult { exit_code: 1, stdout: expected.join("") + "\n" }
  })
}

test "a hive's history" with scenarios {
  with_tool(() => {
    expected = """
      A2
        any hazard: somewhere unrecorded until 2026-03-01
        any hazard: frames from B1 on 2027-03-28, last somewhere unrecorded on 2026-03-01
        foulbrood: frames from B1 on 2027-03-28, last in zone FB-1 on 2027-02-10

      """
    expect run_command("history records A2") == CommandResult { stdout: expected }
    expect run_command("history records A1 --json").stdout.trim()
      == `[{"source":{"type":"unrecorded"},"first":"2026-03-01","last":"2026-03-01","contact":"2026-03-01"}]`
  })
}

test "bad input exits with 2, and gives no verdict" with scenarios {
  with_tool(() => {
    expect run_command("check missing summer") == refusal("missing: no such file or folder")
    expect run_command("history records Z9") == refusal("there is no hive Z9")
    expect run_command("check records").exit_code == 2

    write_route("Z9", [("cherries", "2027-04-15")])
    expect run_command("check records route") == refusal("route: load: there is no hive Z9")
    write_route("A1", [("cherries", "soon")])
    expect run_command("check records route")
      == refusal(`route: "stops[0].arrive": must be a date, such as 2027-03-01`)

    write_file("records", sample_records.replace("2027-03-10", "2028-03-10"))
    expect run_command("check records summer")
      == refusal("records: certificates[0]: 2028-03-10 is after as_of")
  })
}
