// Helpers for the tests that run the command on a simulated machine.
import json
import server/scenarios { CommandResult, read_file, write_file }
import /src/calendar { Day }
import /src/main
import /src/records { Records, Route, Stop }
import /src/samples { sample_records, sample_route }

// The machine starts with the sample files, as "records" and "summer".
pub fn with_tool(scene: fn()) {
  files = [("records", sample_records), ("summer", sample_route)]
  scenarios.run(main.main, autostart: false, files: files.map(x => (x.0, x.1.bytes)), scene)
}

pub fn in_2027(month_and_day: Str) -> Day {
  Day.read("2027-{month_and_day}") else panic("it's a date")
}

// Each stop is a site, a month and day in 2027, and any hives, as in "apples 04-15 A1 A2".
pub fn route_of(load: Str, stops: [Str]) -> Route {
  Route {
    load: load.words().map(name => name),
    stops: stops.map(stop => {
      words = stop.words().list()
      Stop {
        site: words[0],
        arrive: in_2027(words[1]),
        hives: if words.size == 2 { none } else { words[2..].map(name => name) },
      }
    }),
  }
}

pub fn write_route(load: Str, stops: [Str]) {
  write_file("route", json.encode(route_of(load, stops)))
}

// Changes the records as they now are, so that one change adds to another.
pub fn change_records(change: fn(edit Records)) {
  var records = Records.parse(read_file("records") else panic("there are records"))
  change(edit records)
  write_file("records", json.encode(records))
}

// Writes the sample records with a piece of their text replaced, which needn't leave them valid.
pub fn write_records_with(original: Str, replacement: Str) {
  write_file("records", sample_records.replace(original, replacement))
}

// Writes the sample records with this JSON as their `days_off`.
pub fn write_days_off(days_off: Str) {
  write_records_with(`"as_of"`, `"days_off": ` + days_off + `, "as_of"`)
}

// The JSON for days off at weekends and on these dates, as in "05-28 05-31".
pub fn weekends_and(dates: Str) -> Text {
  `{"weekdays": ["saturday", "sunday"], "dates": `
    + json.encode(dates.words().map(date => in_2027(date)))
    + "}"
}

// The week in which A2's wait for the orchards ends is off, and so are all weekends.
pub fn take_week_off() {
  write_days_off(weekends_and("04-12 04-13 04-14 04-15 04-16"))
}

pub fn leave_c1_at_mill_lane() {
  change_records(records => records.moves.retain(move => move.hives != ["C1"]))
}

// How the command ends when it's given bad input.
pub fn bad_input(message: Str) -> CommandResult {
  CommandResult { exit_code: 2, stderr: "hive-clearance: {message}\n" }
}
