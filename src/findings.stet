// The wording of the lines under a table: why a row fails, and what's wrong with its figure.
part flag_guarantees

import ./corrections
import ./equipment { Equipment, Shortfall }
import ./exact { Number, in_full, plain }
import ./flags { Flag, is_hiding, is_undersizing }
import ./rows { Row }
import ./worksheet { Tolerance }

pub fn findings_for(row: Row, tolerance: Tolerance?) -> List<Text> {
  claim result.any(line => line.starts_with("FAIL: {row.label}: ")) == not row.check().passes()
  claim result.any(line => line.starts_with("HIDES A FAILURE: {row.label}: "))
    == (row.check().submitted is not none and is_hiding(row.flag))
  claim result.any(line => line.starts_with("NEEDS A LARGER SIZE: {row.label}: "))
    == (row.check().submitted is not none and is_undersizing(row.flag))
  claim result.any(line => line.starts_with("Note: {row.label}: "))
    == (row.check().submitted is not none
      and (row.flag is some(:false_alarm | :fails_breaker | :fails_wire)
        or (row.flag == :too_favorable and not row.figure.is_close_enough(tolerance))))

  // Apart from the FAIL line, there's one at most.
  claim result.size <= if row.check().passes() { 1 } else { 2 }

  var findings = List<Text>()
  if not row.check().passes() { findings.push("FAIL: {row.label}: {explain_failure(row)}.") }
  if row.check().submitted is some(number)
      and row.flag is some(flag)
      and not row.figure.is_excused(flag, tolerance) {
    findings.push(flag_line(row, flag, number))
  }

  findings
}

fn flag_line(row: Row, flag: Flag, number: Number) -> Text {
  claim not result.starts_with("FAIL: {row.label}: ")
  claim result.starts_with("HIDES A FAILURE: {row.label}: ") == is_hiding(flag)
  claim result.starts_with("NEEDS A LARGER SIZE: {row.label}: ") == is_undersizing(flag)
  claim result.starts_with("Note: {row.label}: ")
    == (flag is :false_alarm | :too_favorable | :fails_breaker | :fails_wire)

  (tag, problem) = match flag {
    :hides_failure => ("HIDES A FAILURE", "would pass, but the true value fails")
    :hides_breaker_failure =>
      ("HIDES A FAILURE", "would pass the breaker check, but the true value fails it")
    :hides_wire_failure =>
      ("HIDES A FAILURE", "would pass the wire check, but the true value fails it")
    :needs_larger_size(shortfall) => ("NEEDS A LARGER SIZE", explain_shortfall(row, shortfall))
    :false_alarm => ("Note", "would fail, but the true value passes")
    :too_favorable => ("Note", "looks safer than the true value")
    :fails_breaker => ("Note", "would fail the breaker check, but the true value passes it")
    :fails_wire => ("Note", "would fail the wire check, but the true value passes it")
  }

  submitted = "the submitted {row.amount(plain(number))}"
  corrected = row.amount(corrections.correction(row.figure).text())
  "{tag}: {row.label}: {submitted} {problem}. It should read {corrected}."
}

fn explain_shortfall(row: Row, shortfall: Shortfall) -> Text {
  "leads to {shortfall.kind.name} size {row.amount(plain(shortfall.leads_to))}, "
    + "but the true value needs {row.amount(plain(shortfall.needs))}"
}

fn explain_failure(row: Row) -> Text {
  match row.check().limit {
    :at_most(highest) => "{row.rounded()} is over the limit of {row.amount(in_full(highest))}"
    :at_least(lowest) => "{row.rounded()} is under the minimum of {row.amount(in_full(lowest))}"
    :carried_by(equipment) => explain_equipment_failure(row, equipment)
  }
}

fn explain_equipment_failure(row: Row, equipment: Equipment) -> Text {
  advice = if equipment.smallest_suitable(row.check().value) is some(size) {
    "the smallest suitable size is {row.amount(plain(size))}"
  } else if equipment.largest_allowed is some(largest) {
    "no supplied size carries {row.rounded()} within the panels' largest fuse of {row.amount(plain(largest))}"
  } else {
    "no supplied size carries {row.rounded()}"
  }

  submitted = equipment.submitted_size else return advice
  problem = match equipment.objection_to(submitted) {
    some(:not_standard) => "isn't a supplied size"
    some(:too_large) => "is larger than the panels allow"
    none => "is too small"
  }

  "the submitted {row.amount(plain(submitted))} {problem}, and {advice}"
}
