// The aims that balancing tries for a pair, with the likeliest to help first.
import ./fair { must_stay_matched }
import ./measure { Measure }
import ./pair { Pair }
import ./reshape { Aim, log_ratio }

// Resizing alone decides these, and moving the dots does nothing for them.
pub const by_size: List<Measure> = [:area, :outline, :size]

// The logarithms of the ratios at which a lean begins, and at which it becomes strong.
const lean_edge = F64(1.01).ln()
const strong_edge = F64(1.1).ln()

// How far beyond its edge a strong lean is aimed.
const margin = 0.04

// No aim at all, and then one for each way of leaning.
const ratios: List<F64?> = [none, strong_edge + margin, -strong_edge - margin, 0.0, 0.05, -0.05]

// Smaller dots make room in a crowded panel, and larger ones are the only way to move some measures
// while another is held. The last goes down to `fair.min_balancing_radius`.
const growths: List<F64> = [0.0, -0.4, 0.5, -5.0]

// A pair's shifts begin with none and the two extremes. Up to eleven between those follow.
const plain_shifts = 3
const max_shifts = 14

// An aim for any pair. `shift` is an index into the pair's own shifts.
type Plan { shift: Size, growth: F64, spacing: F64?, band: F64? }

// The plans are tried in these stages, in this order.
type Stage =
  | plain          // nothing unusual
  | other_sizes    // the rest of those that only resize
  | other_layouts  // the rest of those that aim at a spacing or a band area

fn Plan.stage(self) -> Stage {
  if @unusual_parts() == 0 { return :plain }
  if @layout().is_empty() { :other_sizes } else { :other_layouts }
}

// The ratios that it aims at by moving the dots.
fn Plan.layout(self) -> List<F64> { [@spacing, @band].filter_map(ratio => ratio) }

// A plain plan has one of the first shifts, no growth, and at most one ratio, which is a strong
// lean.
fn Plan.unusual_parts(self) -> Size {
  layout = @layout()
  is_plain_layout = layout.size <= 1 and layout.all(ratio => ratio.abs() > strong_edge)
  [@shift >= plain_shifts, @growth != 0.0, not is_plain_layout].count(is_unusual => is_unusual)
}

// Lower ranks go first. The last stage is by far the longest, so it starts with its least unusual.
fn Plan.rank(self) -> (Int, Int) {
  stage = @stage()
  (Int(stage), if stage is :other_layouts { @unusual_parts() } else { 0 })
}

fn every_plan() -> List<Plan> {
  var all = List<Plan>()
  for band in ratios {
    for spacing in ratios {
      for growth in growths {
        for shift in 0..max_shifts { all.push(Plan { shift, growth, spacing, band }) }
      }
    }
  }

  all.sorted_by(plan => plan.rank())
}

const plans = every_plan()

// The aims for one pair, and how many plans have been gone through.
pub type Aims { shifts: List<F64>, taken: Size = 0 }

pub fn Aims.of(pair: Pair, locked: Measure?) -> Aims { Aims { shifts: shifts(pair, locked) } }

pub fn Aims.is_empty(self) -> Bool { @shifts.is_empty() or @taken == plans.size }

// Whether those that are left only lay out again the sizes that have been tried.
pub fn Aims.has_tried_every_size(self) -> Bool {
  @is_empty() or plans[@taken].stage() is :other_layouts
}

pub fn Aims.next(edit self) -> Aim? {
  while not @is_empty() {
    plan = plans[@taken]
    @taken += 1
    shift = @shifts.get(plan.shift) else continue
    return Aim { shift, growth: plan.growth, spacing: plan.spacing, band: plan.band }
  }

  none
}

// Returns a shift for each way in which the measures that go by size can lean together. It returns
// none at all for a pair that balancing can't change.
fn shifts(pair: Pair, locked: Measure?) -> List<F64> {
  var edges = List<F64>()
  for measure in by_size {
    ratio = log_ratio(pair, measure) else return []
    for edge in [-strong_edge, -lean_edge, lean_edge, strong_edge] {
      edges.push((edge - ratio) / power(measure))
    }
  }

  edges.sort_by(edge => edge)
  between = List.filled_by(edges.size - 1, i => (edges[i] + edges[i + 1]) / 2.0)
  all = [edges[0] - margin, edges[edges.size - 1] + margin] + between
  [0.0] + all.filter(shift => keeps_matches(pair, shift, locked))
}

fn keeps_matches(pair: Pair, shift: F64, locked: Measure?) -> Bool {
  by_size.all(measure => {
    not must_stay_matched(pair, measure, locked)
      or (log_ratio(pair, measure) is some(ratio)
        and (ratio + power(measure) * shift).abs() <= lean_edge)
  })
}

// The outline goes with the radius, and the areas with its square.
fn power(measure: Measure) -> F64 {
  if measure is :outline { 1.0 } else { 2.0 }
}
