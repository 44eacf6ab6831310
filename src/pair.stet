// Two panels that are shown together, and how they compare.
import ./measure { Measure }
import ./numerals { percent_apart }
import ./panel { Panel }
import ./value { Value, is_match }

pub type Side = left | right

pub table Side.other(self) -> Side {
  :left  => :right
  :right => :left
}

// `asked` lists the matches that were asked for. Whether they were reached isn't stored, so a later
// edit can't leave a stale answer.
pub data Pair { left: Panel, right: Panel, asked: List<Measure> = [] }

pub fn Pair.empty() -> Pair { Pair { left: Panel.empty(), right: Panel.empty() } }

pub fn Pair.panel(self, side: Side) -> read Panel {
  match side {
    :left => @left
    :right => @right
  }
}

pub fn Pair.with_panel(self, side: Side, take panel: Panel) -> Pair {
  match side {
    :left => Pair { ..self, left: panel }
    :right => Pair { ..self, right: panel }
  }
}

// Returns the side that has more dots, or none if they have as many.
pub fn Pair.larger_side(self) -> Side? {
  if @left.count() == @right.count() { return none }
  if @left.count() > @right.count() { :left } else { :right }
}

// Returns the left and the right panel's values, if both have one.
pub fn Pair.values(self, measure: Measure) -> (Value, Value)? {
  (try @left.value(measure), try @right.value(measure))
}

pub fn Pair.percent_apart(self, measure: Measure) -> Text? {
  (left, right) = try @values(measure)
  percent_apart(left, right)
}

pub table Status | label: Str {
  matched        | "matched"
  not_reached    | "NOT REACHED"
  unmatched      | "not matched"
}

// This panel's side of its ratio to the other. For the measures that go by the radii, π cancels, so
// it comes straight from the dots, with no rounding.
spec fn share(panel: Panel, other: Panel, measure: Measure) -> Int? {
  value = try panel.value(measure)
  match measure {
    :area => panel.dots.sum(dot => dot.radius * dot.radius)
    :outline => panel.dots.sum(dot => Int(dot.radius))
    :size => panel.dots.sum(dot => dot.radius * dot.radius) * other.dots.size
    :spacing | :band => value.rounded
  }
}

pub spec fn is_within(pair: Pair, measure: Measure, percent: Int) -> Bool {
  share(pair.left, pair.right, measure) is some(a)
    and share(pair.right, pair.left, measure) is some(b)
    and 100 * a <= (100 + percent) * b
    and 100 * b <= (100 + percent) * a
}

pub spec fn is_within_one_percent(pair: Pair, measure: Measure) -> Bool {
  is_within(pair, measure, 1)
}

pub fn Pair.status(self, measure: Measure) -> Status {
  claim (result == :matched) == is_within_one_percent(self, measure)
  claim (result == :not_reached)
    == (@asked.has(measure) and not is_within_one_percent(self, measure))

  if @values(measure) is some((left, right)) and is_match(left, right) { return :matched }
  if @asked.has(measure) { :not_reached } else { :unmatched }
}
