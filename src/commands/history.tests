// What `history` prints.
import server/scenarios { CommandResult, run_command }
import ./helpers { with_tool }

test "a hive's history" with scenarios {
  with_tool(() => {
    expected = """
      A2
        any hazard: somewhere unrecorded until 2026-03-01
        any hazard: frames from B1 on 2027-03-28, last somewhere unrecorded on 2026-03-01
        foulbrood: frames from B1 on 2027-03-28, last in zone FB-1 on 2027-02-10

      """
    expect run_command("history records A2") == CommandResult { stdout: expected }
    expect run_command("history records A1 --json").stdout.trim()
      == `[{"source":{"type":"unrecorded"},"first":"2026-03-01","last":"2026-03-01","contact":"2026-03-01"}]`
  })
}

test "a split colony's history names the hive that it inherited from" with scenarios {
  with_tool(() => {
    expected = """
      B2
        any hazard: somewhere unrecorded until 2026-03-01, inherited from B1
        foulbrood: in zone FB-1 from 2027-02-01 to 2027-02-10, inherited from B1

      """
    expect run_command("history records B2") == CommandResult { stdout: expected }
  })
}
