// The command that drives the library.
import cli
import io
import json
import system
import ./apiary { Apiary, Invalid }
import ./clearance { Clearance }
import ./history { Histories }
import ./planning { Plan }
import ./records { Records, Route }
import ./report

// Decides whether a load of hives may enter each region on its route.
data Options {
  json: Bool,  // print JSON
  command: Command,
}

type Command =
  // test a route, and exit with 1 unless the load clears
  | check(records: cli.File, route: cli.File)
  // leave each hive behind where it would be refused, and exit as check would
  | plan(records: cli.File, route: cli.File, PlanOptions)
  | history(records: cli.File, hive: Text)  // list what a hive has been exposed to

data PlanOptions {
  route: Bool,  // print only the planned route
}

Options is cli.Cli { command as "COMMAND" }
PlanOptions is cli.Cli

type PlanFormat = text | json | route

data Answer { output: Text, exit_code: u8 = 0 }
data BadInput { message: Text }

fn read_file(file: cli.File) -> List<u8> {
  io.read(file.path()) catch e { fail BadInput { message: e.unquoted() } }
}

fn read_apiary(file: cli.File) -> Apiary {
  contents = read_file(file)
  Apiary(Records.parse(contents)) catch e { fail BadInput { message: "records: {e}" } }
}

// Reads both files, and puts the route to the library. A fault in the records is reported first.
fn ask_about_route<T: Owned>(
  records_file: cli.File,
  route_file: cli.File,
  ask: fn(Apiary, Route) -> T fails Invalid,
) -> T {
  apiary = read_apiary(records_file)
  contents = read_file(route_file)
  ask(apiary, Route.parse(contents)) catch e { fail BadInput { message: "route: {e}" } }
}

fn show_clearance(result: Clearance, as_json: Bool) -> Answer {
  output = if as_json { json.encode(result) + "\n" } else { report.of_clearance(result) }
  Answer { output, exit_code: if result.verdict == :clear { 0 } else { 1 } }
}

fn show_plan(plan: Plan, format: PlanFormat) -> Answer {
  output = match format {
    :text => report.of_plan(plan)
    :json => json.encode(plan) + "\n"
    :route => plan.route.map(route => json.encode(route) + "\n") else ""
  }

  Answer { output, exit_code: if plan.was_clear() { 0 } else { 1 } }
}

fn plan_format(as_json: Bool, as_route: Bool) -> PlanFormat {
  if as_json and as_route {
    fail BadInput { message: "give --json or --route, but not both" }
  }

  if as_json { :json } else if as_route { :route } else { :text }
}

fn show_history(apiary: Apiary, name: Str, as_json: Bool) -> Answer {
  hive = apiary.records.hives.first_where(hive => hive.id == name)
    else fail BadInput { message: "there is no hive {name}" }
  histories = Histories(apiary, apiary.records.as_of)
  past = histories.of(hive.id) else panic("every hive has a history")
  Answer {
    output: if as_json { json.encode(past) + "\n" } else { report.of_history(hive.id, past) },
  }
}

fn run(options: Options) -> Answer {
  match options.command {
    :check(records_file, route_file) => {
      show_clearance(ask_about_route(records_file, route_file, clearance.decide), options.json)
    }
    :plan(records_file, route_file, planned) => {
      format = plan_format(options.json, planned.route)
      show_plan(ask_about_route(records_file, route_file, planning.plan), format)
    }
    :history(records_file, hive) => show_history(read_apiary(records_file), hive, options.json)
  }
}

fn main() -> u8 {
  options = cli.read<Options>("hive-clearance") catch e { return cli.report(e) }
  answer = run(options) catch e {
    return io.report(2, "hive-clearance: {system.unquoted_line(e.message)}")
  }

  io.write_stdout(answer.output) catch e {
    return io.report(3, "hive-clearance: output was lost: {e}")
  }

  answer.exit_code
}
