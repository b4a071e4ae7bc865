part of clearance

// Adding one checkpoint's findings reports it, and spoils nothing that was there.
proof fn more_findings(
  earlier: [List<Finding>],
  by_stop: [List<Finding>],
  added: [Finding],
  evidence: Evidence,
  load: [Name],
  itineraries: Itineraries,
  hive: Name,
  point: Checkpoint,
) {
  require has_only_true_findings(earlier, evidence, load, itineraries)
  require load.has(hive), itineraries.of(hive).has(point), evidence.histories.of(hive) is not none
  require reports_misses(added, evidence, hive, point)
  require every finding in added {
    finding.hive == hive and is_finding(finding, evidence, point)
  }

  require point.position < earlier.size, by_stop.size == earlier.size
  require every at, findings in earlier {
    by_stop[at] == if at == point.position { findings + added } else { findings }
  }

  claim has_only_true_findings(by_stop, evidence, load, itineraries)
  claim is_reported(by_stop, evidence, hive, point)
  claim every other: Name {
    every passed: Checkpoint {
      if is_reported(earlier, evidence, other, passed) {
        is_reported(by_stop, evidence, other, passed)
      }
    }
  }
}

// A hive has a finding just if it misses a rule, and one with no days just if it's refused.
proof fn findings_sort_load(
  answer: Clearance,
  found: [List<Finding>],
  evidence: Evidence,
  load: [Name],
  itineraries: Itineraries,
) {
  require has_only_true_findings(found, evidence, load, itineraries)
  require every hive in load {
    every point in itineraries.of(hive) { is_reported(found, evidence, hive, point) }
  }

  require answer.stops.size == found.size
  require every at, stop in answer.stops { stop.findings == found[at] }
  claim every stop in answer.stops {
    every finding in stop.findings {
      load.has(finding.hive)
        and any point in itineraries.of(finding.hive) { is_finding(finding, evidence, point) }
    }
  }

  claim every hive in load {
    every point in itineraries.of(hive) {
      evidence.histories.of(hive) is not none
        and any stop in answer.stops { reports_misses(stop.findings, evidence, hive, point) }
    }
  }

  claim every hive in load {
    (every point in itineraries.of(hive) { may_enter(evidence, hive, point) })
      == every stop in answer.stops {
        every finding in stop.findings { finding.hive != hive }
      }
  }

  claim every hive in load {
    (any point in itineraries.of(hive) { is_refused_at_checkpoint(evidence, hive, point) })
      == any stop in answer.stops {
        any finding in stop.findings { finding.hive == hive and finding.inspect is none }
      }
  }
}

proof fn no_findings_means_all_enter(
  found: [List<Finding>],
  evidence: Evidence,
  load: [Name],
  itineraries: Itineraries,
  at: Int,
) {
  require 0 <= at < found.size, has_only_true_findings(found, evidence, load, itineraries)
  require every hive in load {
    every point in itineraries.of(hive) { is_reported(found, evidence, hive, point) }
  }

  claim found[at].is_empty() == lets_all_in(evidence, load, itineraries, at)

  // Any one finding names a hive that may not enter.
  prove found[at].is_empty() or load.has(found[at][0].hive)
}

proof fn visits_have_working_ends(answer: Clearance, evidence: Evidence, itineraries: Itineraries) {
  require plans_for(answer.inspections, answer.travel_after_inspection, answer.stops)
  require every visit in answer.inspections { has_ends_of_findings(visit.window, answer.stops) }
  require every stop in answer.stops {
    every finding in stop.findings {
      any point in itineraries.of(finding.hive) { is_finding(finding, evidence, point) }
    }
  }

  claim keeps_to_working_days(answer, evidence.inspector.days_off)

  prove every visit in answer.inspections { visit.hives.has(visit.hives[0]) }
}

proof fn answering_findings_is_enough(
  answer: Clearance,
  evidence: Evidence,
  itineraries: Itineraries,
) {
  require plans_for(answer.inspections, answer.travel_after_inspection, answer.stops)
  require every stop in answer.stops {
    every finding in stop.findings {
      any point in itineraries.of(finding.hive) { is_finding(finding, evidence, point) }
    }
  }

  require keeps_to_working_days(answer, evidence.inspector.days_off)
  require every hive in answer.travel_after_inspection {
    every point in itineraries.of(hive) {
      any stop in answer.stops { reports_misses(stop.findings, evidence, hive, point) }
    }
  }

  claim plans_visits(answer, evidence, itineraries)
}

proof fn entry_needs_an_excuse(
  certificates: [Certificate],
  evidence: Evidence,
  hive: Name,
  point: Checkpoint,
) {
  require may_enter(evidence, hive, point)
  require every key, date in evidence.last_inspections {
    any issued in certificates {
      issued.date == date and issued.hives.has(key.0) and issued.hazards.has(key.1)
    }
  }

  claim evidence.histories.of(hive) is some(past)
    and is_excused(certificates, hive, point.met(past), point)
}

proof fn exposure_ahead_holds_hive(
  answer: Clearance,
  evidence: Evidence,
  load: [Name],
  itineraries: Itineraries,
  hive: Name,
  point: Checkpoint,
  rule: Rule,
  day: Day,
) {
  require sorts_load(answer, evidence, load, itineraries),
    plans_visits(answer, evidence, itineraries)
  require load.has(hive), itineraries.of(hive).has(point), point.rules.has(rule)
  require every _, date in evidence.last_inspections { date <= day }
  require evidence.histories.of(hive) is not none
  require any had in point.picked_up {
    entry.counts(rule, point.stop.arrive, had) and had.last >= day
  }

  claim holds_hive(answer, hive, rule.hazard, day, point.stop.arrive)

  prove misses(evidence, hive, point, rule) and not may_enter(evidence, hive, point)
  prove every visit in answer.inspections {
    if gets_in(visit, evidence, hive, point, rule) {
      day < visit.window.first and visit.window.last <= point.stop.arrive
    }
  }
}

proof fn earlier_stops_are_heeded(
  answer: Clearance,
  apiary: Apiary,
  evidence: Evidence,
  route: Route,
  itineraries: Itineraries,
  hive: Name,
) {
  require sorts_load(answer, evidence, route.load, itineraries),
    plans_visits(answer, evidence, itineraries)
  require route.load.has(hive),
    checkpoints.is_itinerary(itineraries.of(hive), apiary, hive, route.stops)
  require every _, date in evidence.last_inspections { date <= evidence.inspector.today }
  require every stop in route.stops { evidence.inspector.today <= stop.arrive }
  require itineraries.of(hive).is_empty() or evidence.histories.of(hive) is not none
  claim heeds_earlier_stops(answer, apiary, hive, stops_of(hive, route.stops))

  made = stops_of(hive, route.stops)
  points = itineraries.of(hive)
  prove every later, point in points {
    point.stop == made[later] and point.comes_after(apiary, made[..later])
  }

  prove every stop in made { evidence.inspector.today <= stop.arrive }
  prove every later, point in points {
    every rule in point.rules {
      every day: Day {
        if day.number >= point.stop.arrive.number - rule.look_back_days
            and stood_in_zone(apiary, made[..later], point.stop.arrive, rule.hazard, day) {
          holds_hive(answer, hive, rule.hazard, day, point.stop.arrive)
        }
      }
    }
  } by {
    days_in_zones_are_picked_up(apiary, made[..later], point, rule.hazard, day)
    exposure_ahead_holds_hive(answer, evidence, route.load, itineraries, hive, point, rule, day)
  }
}

proof fn days_in_zones_are_picked_up(
  apiary: Apiary,
  made: [Stop],
  point: Checkpoint,
  hazard: Name,
  day: Day,
) {
  require point.comes_after(apiary, made),
    stood_in_zone(apiary, made, point.stop.arrive, hazard, day)
  claim any had in point.picked_up {
    had.source is :zone(zone)
      and zone.hazard == hazard
      and had.first <= day <= had.last
      and had.contact >= day
  }
}

// A hive is refused at a checkpoint just when it's refused after the stops that led there.
internal proof fn refusals_agree(
  apiary: Apiary,
  evidence: Evidence,
  hive: Name,
  made: [Stop],
  point: Checkpoint,
) {
  require point.comes_after(apiary, made), evidence.inspector.today <= point.stop.arrive
  require evidence.histories.of(hive) is not none
  claim is_refused_at_checkpoint(evidence, hive, point)
    == is_refused_after_stops(apiary, evidence, hive, made, point.stop)

  arrive = point.stop.arrive
  inspector = evidence.inspector
  met = point.met(evidence.histories.past(hive))

  prove every rule in point.rules {
    inspected = evidence.last_inspections.get((hive, rule.hazard))
    entry.is_refused_by_rule(rule, arrive, met, inspected, inspector)
      == (entry.is_uncertified(rule, arrive.number, inspected, inspector) or any had in met {
        entry.is_refused_for_exposure(rule, arrive, had, inspected, inspector)
      })
  } by {
    entry.refusal_has_a_cause(
      rule,
      arrive,
      met,
      evidence.last_inspections.get((hive, rule.hazard)),
      inspector,
    )
  }

  prove every rule in point.rules {
    inspected = evidence.last_inspections.get((hive, rule.hazard))
    every had in point.picked_up {
      if entry.is_refused_for_exposure(rule, arrive, had, inspected, inspector) {
        stood_in_zone(apiary, made, arrive, rule.hazard, had.last)
          and is_too_recent(rule, arrive, had.last, inspected, inspector)
      }
    }
  }

  prove every rule in point.rules {
    every day: Day {
      inspected = evidence.last_inspections.get((hive, rule.hazard))
      if stood_in_zone(apiary, made, arrive, rule.hazard, day)
          and is_too_recent(rule, arrive, day, inspected, inspector) {
        any had in point.picked_up {
          entry.is_refused_for_exposure(rule, arrive, had, inspected, inspector)
        }
      }
    }
  } by {
    days_in_zones_are_picked_up(apiary, made, point, rule.hazard, day)
  }
}

// What a hive would meet by waiting until `point` shows whether it's refused on any earlier day.
internal proof fn waiting_shows_each_day(
  apiary: Apiary,
  evidence: Evidence,
  hive: Name,
  made: [Stop],
  point: Checkpoint,
  day: Day,
) {
  require point.comes_after(apiary, made), day <= point.stop.arrive
  require every stop in made { stop.arrive <= day }

  spec past = evidence.histories.past(hive)
  spec inspector = evidence.inspector
  spec stop = Stop { site: point.stop.site, arrive: day }
  claim evidence.applicant(hive, point).is_refused_on_day(point.met(past), day)
    == is_refused_after_stops(apiary, evidence, hive, made, stop)

  set_out = checkpoints.set_out_on(made, stop)
  prove every rule in point.rules {
    inspected = evidence.last_inspections.get((hive, rule.hazard))
    (any had in exposure.met_by(past, point.set_out) {
      open_day.is_refused_for_exposure_so_far(rule, day, had, inspected, inspector)
    })
      == any had in exposure.met_by(past, set_out) {
        entry.is_refused_for_exposure(rule, day, had, inspected, inspector)
      }
  } by {
    cutting_twice(
      past,
      rule,
      point.set_out,
      set_out,
      day,
      evidence.last_inspections.get((hive, rule.hazard)),
      inspector,
    )
  }

  prove every rule in point.rules {
    inspected = evidence.last_inspections.get((hive, rule.hazard))
    (any had in point.picked_up {
      open_day.is_refused_for_exposure_so_far(rule, day, had, inspected, inspector)
    })
      == any met: Day {
        stood_in_zone(apiary, made, day, rule.hazard, met)
          and is_too_recent(rule, day, met, inspected, inspector)
      }
  } by {
    stays_show_each_day(
      apiary,
      made,
      point,
      rule,
      day,
      evidence.last_inspections.get((hive, rule.hazard)),
      inspector,
    )
  }
}

proof fn cutting_twice(
  past: [Exposure],
  rule: Rule,
  late: Day,
  early: Day,
  day: Day,
  inspected: Day?,
  inspector: Inspector,
) {
  require early.number == min(late.number, day.number)
  claim (any had in exposure.met_by(past, late) {
    open_day.is_refused_for_exposure_so_far(rule, day, had, inspected, inspector)
  })
    == any had in exposure.met_by(past, early) {
      entry.is_refused_for_exposure(rule, day, had, inspected, inspector)
    }

  prove every had in past {
    exposure.cut_off(exposure.cut_off(had, late), day) == exposure.cut_off(had, early)
  }
}

proof fn stays_show_each_day(
  apiary: Apiary,
  made: [Stop],
  point: Checkpoint,
  rule: Rule,
  day: Day,
  inspected: Day?,
  inspector: Inspector,
) {
  require point.comes_after(apiary, made), day <= point.stop.arrive
  require every stop in made { stop.arrive <= day }
  claim (any had in point.picked_up {
    open_day.is_refused_for_exposure_so_far(rule, day, had, inspected, inspector)
  })
    == any met: Day {
      stood_in_zone(apiary, made, day, rule.hazard, met)
        and is_too_recent(rule, day, met, inspected, inspector)
    }

  prove every met: Day {
    if stood_in_zone(apiary, made, day, rule.hazard, met)
        and is_too_recent(rule, day, met, inspected, inspector) {
      any had in point.picked_up {
        open_day.is_refused_for_exposure_so_far(rule, day, had, inspected, inspector)
      }
    }
  } by {
    days_in_zones_are_picked_up(apiary, made, point, rule.hazard, met)
  }
}
