// The command that drives the library.
import cli
import io
import json
import system
import ./apiary { Apiary }
import ./clearance
import ./history { Histories }
import ./records { Records, Route }
import ./report

// Decides whether a load of hives may enter each region on its route.
data Options {
  json: Bool,  // print JSON
  command: Command,
}

type Command =
  // test a route, and exit with 1 unless the load clears
  | check(records: cli.File, route: cli.File)
  | history(records: cli.File, hive: Text)  // list what a hive has been exposed to

Options is cli.Cli { command as "COMMAND" }

data Answer { output: Text, exit_code: u8 = 0 }
data BadInput { message: Text }

fn read_file(file: cli.File) -> List<u8> {
  io.read(file.path()) catch e { fail BadInput { message: e.unquoted() } }
}

fn read_apiary(file: cli.File) -> Apiary {
  contents = read_file(file)
  Apiary(Records.parse(contents)) catch e { fail BadInput { message: "records: {e}" } }
}

fn check_route(apiary: Apiary, file: cli.File, as_json: Bool) -> Answer {
  contents = read_file(file)
  result = clearance.decide(apiary, Route.parse(contents)) catch e {
    fail BadInput { message: "route: {e}" }
  }

  output = if as_json { json.encode(result) + "\n" } else { report.of_clearance(result) }
  Answer { output, exit_code: if result.verdict == :clear { 0 } else { 1 } }
}

fn show_history(apiary: Apiary, name: Str, as_json: Bool) -> Answer {
  hive = apiary.records.hives.first_where(hive => hive.id == name)
    else fail BadInput { message: "there is no hive {name}" }
  histories = Histories(apiary, apiary.records.as_of)
  past = histories.of(hive.id) else panic("every hive has a history")
  Answer {
    output: if as_json { json.encode(past) + "\n" } else { report.of_history(hive.id, past) },
  }
}

fn run(options: Options) -> Answer {
  match options.command {
    :check(records_file, route) => check_route(read_apiary(records_file), route, options.json)
    :history(records_file, hive) => show_history(read_apiary(records_file), hive, options.json)
  }
}

fn main() -> u8 {
  options = cli.read<Options>("hive-clearance") catch e { return cli.report(e) }
  answer = run(options) catch e {
    return io.report(2, "hive-clearance: {system.unquoted_line(e.message)}")
  }

  io.write_stdout(answer.output) catch e {
    return io.report(3, "hive-clearance: output was lost: {e}")
  }

  answer.exit_code
}
