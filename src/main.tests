// How the command refuses bad input. The tests of its answers are in commands/, by subject.
import server/scenarios { run_command, write_file }
import ./samples { sample_route }
import ./commands/helpers { bad_input, with_tool, write_days_off, write_records_with, write_route }

test "bad input exits with 2, and gives no verdict" with scenarios {
  with_tool(() => {
    expect run_command("check missing summer") == bad_input("missing: no such file or folder")
    expect run_command("history records Z9") == bad_input("there is no hive Z9")
    expect run_command("check records").exit_code == 2

    write_route("Z9", ["cherries 04-15"])
    expect run_command("check records route") == bad_input("route: load: there is no hive Z9")
    write_file("route", sample_route.replace("2027-04-15", "soon"))
    expect run_command("check records route")
      == bad_input(`route: "stops[0].arrive": must be a date, such as 2027-03-01`)

    write_records_with("2027-03-10", "2028-03-10")
    expect run_command("check records summer")
      == bad_input("records: certificates[0]: 2028-03-10 is after as_of")
  })
}

test "check and plan report the same first fault" with scenarios {
  with_tool(() => {
    command = each("check", "plan")
    write_route("", [])
    expect run_command("{command} records route")
      == bad_input("route: load: it lists too few hives")
    expect run_command("{command} records missing") == bad_input("missing: no such file or folder")

    write_records_with(`["A2", "B1"], "hazards": ["foulbrood"]`, `[], "hazards": []`)
    expect run_command("{command} records " + each("route", "missing"))
      == bad_input("records: certificates[0]: it lists no hazards")
  })
}

test "--route goes only with plan, and not with --json" with scenarios {
  with_tool(() => {
    expect run_command("plan " + each("records summer", "missing absent") + " --json --route")
      == bad_input("give --json or --route, but not both")
    expect run_command("check records summer --route").exit_code == 2
  })
}

test "a slip that would have no effect is refused by every command" with scenarios {
  with_tool(() => {
    (original, slip, problem) = each(
      (`["C1"]`, "[]", "moves[1]: it lists too few hives"),
      (`["A2", "B1"], "hazards"`, `[], "hazards"`, "certificates[0]: it lists too few hives"),
      (`["foulbrood"]`, "[]", "certificates[0]: it lists no hazards"),
      ("120", `120, "wait_days": 1`, "regions[3].rules[0]: a no_exposure rule can't have a wait"),
    )
    write_records_with(original, slip)
    expect run_command(each("check records summer", "plan records summer", "history records A2"))
      == bad_input("records: {problem}")
  })
}

test "days off that make no sense are refused by every command" with scenarios {
  with_tool(() => {
    unknown = `"days_off.weekdays[0]": must be monday, tuesday, wednesday, thursday, friday, `
      + "saturday or sunday"
    week = `"monday", "tuesday", "wednesday", "thursday", "friday", "saturday", "sunday"`
    (days_off, problem) = each(
      (`{"weekdays": ["Saturday"]}`, unknown),
      (`{"weekdays": ["sat"]}`, unknown),
      (`{"weekdays": ["sunday", "sunday"]}`, "days_off.weekdays: sunday appears twice"),
      (`{"weekdays": [` + week + "]}", "days_off.weekdays: all seven are off"),
      (`{"dates": ["2027-02-29"]}`, `"days_off.dates[0]": must be a date, such as 2027-03-01`),
      (`{"dates": ["2027-05-31", "2027-05-31"]}`, "days_off.dates: 2027-05-31 appears twice"),
      (`{"holidays": []}`, `"days_off": line 2: the name at column 16 isn't allowed here`),
    )
    write_days_off(days_off)
    expect run_command(each("check records summer", "plan records summer", "history records A2"))
      == bad_input("records: {problem}")
  })
}

test "a stop's hives have to share out the load" with scenarios {
  with_tool(() => {
    (hives, problem) = each(
      ("", "stops[0]: it lists too few hives"),
      (`"A1","A2","A1"`, "stops[0]: A1 appears twice"),
      (`"A1","A2","B1"`, "stops[0]: B1 is not in the load"),
      (`"A1"`, "load: A2 makes no stop"),
    )
    stop = `{"site":"clover","arrive":"2027-05-20","hives":[` + hives + "]}"
    write_file("route", `{"load":["A1","A2"],"stops":[` + stop + "]}")
    expect run_command(each("check", "plan") + " records route") == bad_input("route: {problem}")
  })
}
