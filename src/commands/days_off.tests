// How the inspector's days off change the days that are offered for an inspection.
import server/scenarios { CommandResult, run_command }
import /src/records { Certificate }
import ./helpers { change_records, in_2027, weekends_and, with_tool, write_days_off, write_route }

const weekends: Str = `{"weekdays": ["saturday", "sunday"]}`

test "days off change nothing unless a range begins or ends on one" with scenarios {
  with_tool(() => {
    command = each("check records summer", "plan records summer", "history records A2")
      + each("", " --json")
    before = run_command(command)
    write_days_off(each(weekends, `{}`, `{"weekdays": [], "dates": []}`))
    expect run_command(command) == before
  })
}

test "every range begins after the holidays and the weekend between them" with scenarios {
  with_tool(() => {
    command = each("check", "plan") + " records summer" + each("", " --json")
    before = run_command(command).stdout
    write_days_off(weekends_and("05-31 05-28"))
    expect before.count("2027-05-28") >= 2
    expect run_command(command)
      == CommandResult { exit_code: 1, stdout: before.replace("2027-05-28", "2027-06-01") }
  })
}

test "a hive may arrive on a day off, and is inspected by the last working day" with scenarios {
  with_tool(() => {
    write_days_off(weekends)
    write_route("A2", ["apples 04-18"])
    report = """
      The load doesn't clear until it passes the inspections below.

      May travel: (none)
      May travel after inspection: A2
      Must stay: (none)

      Inspections to arrange
        For foulbrood, from 2027-04-12 to 2027-04-16: A2

      Stop 1, apples in Orchard Valley on 2027-04-18: needs inspection
        A2: inspect for foulbrood from 2027-04-12 to 2027-04-16
          frames from B1 on 2027-03-28, last in zone FB-1 on 2027-02-10

      """
    expect run_command("check records route") == CommandResult { exit_code: 1, stdout: report }
  })
}

test "days off may leave one day, or put off the first" with scenarios {
  with_tool(() => {
    write_days_off(`{"weekdays": ["tuesday", "thursday"], "dates": ["2027-04-12"]}`)
    write_route("A2", ["apples 04-15"])
    expect run_command("check records route").stdout.contains("For foulbrood, on 2027-04-14: A2\n")

    write_days_off(weekends_and("04-01 04-02 04-03 01-01"))
    write_route("B2", ["apples 04-15"])
    expect run_command("check records route").stdout
      .contains("For foulbrood, from 2027-04-05 to 2027-04-15: B2\n")
  })
}

test "a certificate on record is good though it's dated on a day off" with scenarios {
  with_tool(() => {
    write_days_off(weekends)
    issued = Certificate { id: "V", hives: ["B2"], hazards: ["foulbrood"], date: in_2027("03-28") }
    change_records(records => records.certificates.push(issued))
    write_route("B2", ["apples 04-18"])
    result = run_command("check records route")
    expect result.exit_code == 0 and result.stdout.starts_with("The load clears.")
  })
}
