// The answer to the last key, and the words for what m and b have done.
import ./measure { Measure }
import ./pair { Pair, is_within_one_percent }
import ./verdict { is_balanced, unbalanced_measures }

pub data Notice { text: Text = "", is_warning: Bool = false }

// The notice begins with the truth about the chosen measure, and a miss is a warning.
pub spec fn tells_outcome(notice: Notice, pair: Pair, target: Measure) -> Bool {
  if is_within_one_percent(pair, target) {
    notice.text.starts_with("Matched {target.label}")
  } else {
    notice.text.starts_with("NOT REACHED: {target.label}") and notice.is_warning
  }
}

// Tells the researcher what an adjustment did, including any earlier match that it cost.
pub fn match_outcome(before: Pair, after: Pair, target: Measure, locked: Measure?) -> Notice {
  claim tells_outcome(result, after, target)

  lock = if locked is some(kept) and kept != target { " with {kept.label} locked" } else { "" }
  apart = if after.percent_apart(target) is some(percent) { " {percent} apart." } else { "" }
  lost = before.asked.filter(
    earlier => before.status(earlier) == :matched and after.status(earlier) != :matched
  )
  cost = if lost.is_empty() {
    ""
  } else {
    " No longer matched: {lost.map(earlier => earlier.label).join(", ")}."
  }

  if after.status(target) == :matched {
    return Notice {
      text: "Matched {target.label}{lock}.{apart}{cost}",
      is_warning: not lost.is_empty(),
    }
  }

  advice = if after.percent_apart(target) is none {
    "A panel has too few dots."
  } else if after == before {
    "Try from the other panel."
  } else {
    "Try from the other panel, or u to undo."
  }

  Notice { text: "NOT REACHED: {target.label}{lock}.{apart}{cost} {advice}", is_warning: true }
}

// The notice begins with the truth about the whole set, and a miss is a warning.
pub spec fn tells_verdict(notice: Notice, pairs: [Pair]) -> Bool {
  if every measure: Measure { is_balanced(pairs, measure) } {
    notice.text.starts_with("Balanced")
  } else {
    notice.text.starts_with("NOT REACHED") and notice.is_warning
  }
}

// The names come first, so that all five fit on one line. No other measure is named.
pub fn balance_outcome(pairs: [Pair], has_changed: Bool) -> Notice {
  claim tells_verdict(result, pairs)

  missed = unbalanced_measures(pairs)
  ending = if has_changed { "Press u to undo." } else { "No dot has changed." }
  if missed.is_empty() {
    return Notice { text: "Balanced on all five measures. {ending}" }
  }

  names = missed.map(measure => measure.label).join(", ")
  Notice { text: "NOT REACHED: {names} still unbalanced. {ending}", is_warning: true }
}
