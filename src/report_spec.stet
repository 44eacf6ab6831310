// What the report has to say, and mustn't, in the terms that report.stet's claims use.
import ./flag { Direction, always_finds_larger }
import ./measure { Measure }
import ./pair { Pair, is_within_one_percent }
import ./verdict { is_balanced }

pub spec fn is_flag_line(line: [u8], measure: Measure, direction: Direction) -> Bool {
  line.starts_with("FLAG {measure.label}: {direction.name} with more dots")
}

pub spec fn is_miss_line(line: [u8], index: Int, measure: Measure) -> Bool {
  line.starts_with("NOT REACHED in pair {index + 1}: {measure.label}, ")
}

pub spec fn is_verdict_line(line: [u8], pairs: [Pair], measure: Measure) -> Bool {
  if is_balanced(pairs, measure) {
    line.starts_with("balanced {measure.label}: ")
  } else {
    line.starts_with("UNBALANCED {measure.label}: ")
  }
}

pub spec fn gives_away(pairs: [Pair], measure: Measure, direction: Direction) -> Bool {
  direction is not :equal and always_finds_larger(pairs, measure, direction)
}

spec fn is_missed(pair: Pair, measure: Measure) -> Bool {
  pair.asked.has(measure) and not is_within_one_percent(pair, measure)
}

pub spec fn has_every_flag(lines: [[u8]], pairs: [Pair]) -> Bool {
  every measure: Measure {
    every direction: Direction {
      if gives_away(pairs, measure, direction) {
        any line in lines { is_flag_line(line, measure, direction) }
      }
    }
  }
}

pub spec fn has_every_miss(lines: [[u8]], pairs: [Pair]) -> Bool {
  every index, pair in pairs {
    every measure: Measure {
      if is_missed(pair, measure) {
        any line in lines { is_miss_line(line, index, measure) }
      }
    }
  }
}

pub spec fn has_every_verdict(lines: [[u8]], pairs: [Pair]) -> Bool {
  every measure: Measure {
    any line in lines { is_verdict_line(line, pairs, measure) }
  }
}

spec fn gives_verdict(line: [u8]) -> Bool {
  line.starts_with("balanced") or line.starts_with("UNBALANCED")
}

// The line raises no false alarm, and gives no false verdict.
pub spec fn is_truthful(line: [u8], pairs: [Pair]) -> Bool {
  (if line.starts_with("FLAG") {
    any measure: Measure {
      any direction: Direction {
        gives_away(pairs, measure, direction) and is_flag_line(line, measure, direction)
      }
    }
  })
    and (if gives_verdict(line) {
      any measure: Measure { is_verdict_line(line, pairs, measure) }
    })
    and if line.starts_with("NOT REACHED") {
      any index in 0..pairs.size {
        any measure: Measure {
          is_missed(pairs[index], measure) and is_miss_line(line, index, measure)
        }
      }
    }
}

// One line, which raises no alarm and gives no verdict.
pub spec fn is_neutral(line: [u8]) -> Bool {
  not line.has('\n')
    and not line.starts_with("FLAG")
    and not line.starts_with("NOT REACHED")
    and not gives_verdict(line)
}

// The row of a pair's table for this measure, which only says "matched" of a match.
pub spec fn is_status_row(line: [u8], pair: Pair, measure: Measure) -> Bool {
  line.starts_with(measure.label)
    and if is_within_one_percent(pair, measure) {
      line.ends_with("  matched")
    } else if pair.asked.has(measure) {
      line.ends_with("  NOT REACHED")
    } else {
      line.ends_with("  not matched")
    }
}

pub spec fn unindented(line: [u8]) -> [u8] {
  if line.starts_with("  ") { line[2..] } else { line }
}

// The lines of a text, without their indents.
pub spec fn lines_in(text: [u8]) -> [[u8]] { text.parts('\n').map(line => unindented(line)) }
