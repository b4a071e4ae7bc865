// Words the library's answers for a beekeeper.
pub module

import ./calendar { Day }
import ./clearance { Clearance, Finding, StopResult, Verdict }
import ./entry { Window }
import ./exposure { Exposure }
import ./planning { LeftBehind, Plan }
import ./records { Name }

pub fn of_clearance(clearance: Clearance) -> Text {
  var out = "{headline(clearance.verdict)}\n\n"
  out.add("May travel: {listed(clearance.may_travel)}\n")
  out.add("May travel after inspection: {listed(clearance.travel_after_inspection)}\n")
  out.add("Must stay: {listed(clearance.must_stay)}\n")

  if not clearance.inspections.is_empty() { out.add("\nInspections to arrange\n") }
  for visit in clearance.inspections {
    out.add("  For {visit.hazard}, {days(visit.window)}: {listed(visit.hives)}\n")
  }

  for at, stop in clearance.stops {
    out.add("\nStop {at + 1}, {stop.site} in {stop.region} on {stop.arrive}: ")
    out.add("{label(stop.verdict)}\n")
    if stop.hives is some(hives) { out.add("  Hives: {listed(hives)}\n") }
    out.add(findings_at(stop))
  }

  out
}

pub fn of_plan(plan: Plan) -> Text {
  rest = plan.clearance.map(answer => of_clearance(answer)) else "No hive can make any stop.\n"
  if plan.left_behind.is_empty() { return "Left behind: (none)\n\n{rest}" }

  // Hives that one stop leaves behind in the same way share an entry. The text has the stop's site
  // and date, so the position only matters between stops that have the same ones.
  var hives_by_entry = Map<(Size, Text), Set<Name>>()
  for left in plan.left_behind {
    hives_by_entry.get_or_insert((left.position, setback(left)), Set()).add(left.hive)
  }

  entries = hives_by_entry.map(((_, entry), hives) => "  {listed(hives.keys())}: {entry}").join("")
  "Left behind\n{entries}\n{rest}"
}

pub fn of_history(hive: Name, history: [Exposure]) -> Text {
  var out = "{hive}\n"
  for had in history.sorted_by(had => had.first) {
    hazard: Str = match had.source {
      :zone(zone) => zone.hazard
      :unrecorded => "any hazard"
    }

    out.add("  {hazard}: {story(had)}\n")
  }

  out
}

table headline(verdict: Verdict) -> Str {
  :clear            => "The load clears."
  :needs_inspection => "The load doesn't clear until it passes the inspections below."
  :refused          => "The load doesn't clear."
}

table label(verdict: Verdict) -> Str {
  :clear            => "clear"
  :needs_inspection => "needs inspection"
  :refused          => "refused"
}

// Hives that are held for the same reason share an entry.
fn findings_at(stop: StopResult) -> Text {
  var hives_by_reason = Map<Text, Set<Name>>()
  for finding in stop.findings {
    hives_by_reason.get_or_insert(reason(finding, stop.arrive), Set()).add(finding.hive)
  }

  hives_by_reason.map((why, hives) => "  {listed(hives.keys())}: {why}\n").join("")
}

fn setback(left: LeftBehind) -> Text {
  refusals =
    Set.of(left.findings.map(finding => reason(finding, left.arrive).replace("\n", "\n  ")))
  "can't enter {left.site} on {left.arrive}\n"
    + refusals.map(why => "    {why}\n").join("")
    + "    waits at {left.waits_at}, and {chance(left)}"
}

fn chance(left: LeftBehind) -> Text {
  day = left.could_enter
    else return "there's no day in the next {planning.search_days} on which it could enter\n"
  needed = Set.of(left.to_arrange.map(finding => outcome(finding, day)))
  "could enter on {day}\n" + needed.map(line => "      {line}\n").join("")
}

fn reason(finding: Finding, arrive: Day) -> Text {
  cause = finding.exposure.map(had => story(had)) else "no certificate within {look_back(finding)}"
  "{outcome(finding, arrive)}\n    {cause}"
}

fn outcome(finding: Finding, arrive: Day) -> Text {
  rule = finding.rule
  if finding.inspect is some(window) {
    "inspect for {rule.hazard} {days(window)}"
  } else if rule.needs == :no_exposure {
    "refused for exposure to {rule.hazard} within {look_back(finding)}"
  } else if finding.is_too_soon(arrive) {
    "refused, as an inspection for {rule.hazard} would come too soon after the exposure"
  } else {
    "refused, as there's no working day for an inspection for {rule.hazard}"
  }
}

fn look_back(finding: Finding) -> Text { Int(finding.rule.look_back_days).with_noun("day", "days") }

fn story(had: Exposure) -> Text {
  place = match had.source {
    :zone(zone) => "in zone {zone.id}"
    :unrecorded => "somewhere unrecorded"
  }

  event = if had.frames_from is some(carrier) {
    "frames from {carrier} on {had.last}, last {place} on {had.contact}"
  } else if had.source is :unrecorded {
    "{place} until {had.last}"
  } else {
    "{place} {days(Window { first: had.first, last: had.last })}"
  }

  if had.inherited_from is some(ancestor) { "{event}, inherited from {ancestor}" } else { event }
}

fn days(window: Window) -> Text {
  if window.first == window.last { return "on {window.first}" }
  "from {window.first} to {window.last}"
}

fn listed(hives: [Name]) -> Text {
  if hives.is_empty() { "(none)" } else { hives.join(", ") }
}
