// Uses the library to name the hives that can't follow the summer route. Run it from the project's
// top, with `stet run examples/must_stay.stet`.
import io
import /src/apiary { Apiary }
import /src/clearance
import /src/records { Records, Route }

fn main() {
  apiary = Apiary(Records.parse(io.read("examples/records.json")))
  result = clearance.decide(apiary, Route.parse(io.read("examples/summer.json")))
  for hive in result.must_stay { Console.print("{hive} stays at home") }
}
