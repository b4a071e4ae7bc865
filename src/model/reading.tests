// Reads a plan's report back, as a beekeeper would.
import /src/calendar { Day }
import /src/planning { LeftBehind, Plan }
import /src/records { Name, Records }
import /src/report
import ./day_by_day { working_days }

// Each hive that the plan's report leaves behind, with the words of its entry.
pub fn entries_of(plan: Plan) -> Set<(Text, Text)> {
  var entries = List<Text>()
  for line in report.of_plan(plan).lines()[1..] {
    if line.is_empty() { break }
    if not line.starts_with("    ") { entries.push("") }
    entries[entries.size - 1].add("{line}\n")
  }

  var by_hive = Set<(Text, Text)>()
  for entry in entries {
    (hives, some(words)) = entry.cut(':') else panic("an entry begins with its hives")
    for hive in hives.split(',') { by_hive.add((hive.trim(), words)) }
  }

  by_hive
}

// The hazard and the working days of each inspection that the report lists under "waits at".
pub fn told_to_arrange(world: Records, left: LeftBehind) -> List<(Name, List<Day>)> {
  text = report.of_plan(Plan { left_behind: [left], route: none, clearance: none })
  text.lines().filter_map(line => {
    words = (try line.strip_prefix("      inspect for ")).words().list()
    dates = words.filter_map(word => Day.read(word))
    (words[0], working_days(world, dates[0], dates[dates.size - 1]))
  })
}
