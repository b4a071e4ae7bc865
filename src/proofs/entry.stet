part of entry

// A certificate that follows the last exposure follows them all, so each can be judged alone.
pub proof fn refusal_has_a_cause(
  rule: Rule,
  arrive: Day,
  history: [Exposure],
  inspected: Day?,
  inspector: Inspector,
) {
  claim is_refused_by_rule(rule, arrive, history, inspected, inspector)
    == (is_uncertified(rule, arrive.number, inspected, inspector) or any had in history {
      is_refused_for_exposure(rule, arrive, had, inspected, inspector)
    })

  earliest = earliest_date(rule, arrive, history)
  prove every day in earliest..arrive.number + 1 {
    if inspector.is_free(day) and rule.needs != :no_exposure {
      admits(rule, arrive, history, Day { number: day })
    }
  }
}

// The earliest date of a certificate that's within the look-back, and follows every wait.
spec fn earliest_date(rule: Rule, arrive: Day, history: [Exposure]) -> Int {
  claim result >= arrive.number - rule.look_back_days
  claim every had in history {
    not counts(rule, arrive, had) or result > had.last.number + rule.wait_days
  }

  claim (result == arrive.number - rule.look_back_days
      and every had in history { not counts(rule, arrive, had) })
    or any had in history {
      counts(rule, arrive, had) and result == had.last.number + rule.wait_days + 1
    }

  had = history.last() else return arrive.number - rule.look_back_days
  others = earliest_date(rule, arrive, history[..history.size - 1])
  if counts(rule, arrive, had) { max(others, had.last.number + rule.wait_days + 1) } else { others }
}
