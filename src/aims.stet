// The aims that balancing tries for a pair, with the likeliest to help first.
import ./fair { must_stay_matched }
import ./measure { Measure }
import ./pair { Pair }
import ./reshape { Aim, log_ratio }

// Resizing alone decides these, and moving the dots does nothing for them.
pub const by_size: List<Measure> = [:area, :outline, :size]

// The logarithms of the ratios at which a lean begins, and at which it becomes strong.
const lean_edge = F64(1.01).ln()
const strong_edge = F64(1.1).ln()

// How far beyond its edge a strong lean is aimed.
const margin = 0.04

// No aim at all, and then one for each way of leaning.
const ratios: List<F64?> = [none, strong_edge + margin, -strong_edge - margin, 0.0, 0.05, -0.05]

// Smaller dots make room in a crowded panel, and larger ones are the only way to move some measures
// while another is held. The last goes down to `fair.min_balancing_radius`.
const growths: List<F64> = [0.0, -0.4, 0.5, -5.0]

// No shift, the two extremes, and the eleven between them.
const max_shifts = 14

// An aim for any pair. `shift` is an index into the pair's own shifts.
type Plan { shift: Size, growth: F64, spacing: F64?, band: F64? }

fn Plan.rank(self) -> Int {
  is_plain_size = @shift < 3 and @growth == 0.0
  layout = [@spacing, @band].filter_map(ratio => ratio)
  is_plain_layout = layout.size <= 1 and layout.all(ratio => ratio.abs() > strong_edge)
  if is_plain_size and is_plain_layout { return 0 }
  if layout.is_empty() { return sizes_rank }
  2 + [@shift >= 3, @growth != 0.0, not is_plain_layout].count(is_unusual => is_unusual)
}

const sizes_rank = 1

fn every_plan() -> List<Plan> {
  var all = List<Plan>()
  for band in ratios {
    for spacing in ratios {
      for growth in growths {
        for shift in 0..max_shifts { all.push(Plan { shift, growth, spacing, band }) }
      }
    }
  }

  all.sorted_by(plan => plan.rank())
}

const plans = every_plan()

// The aims for one pair, and how many plans have been gone through.
pub type Aims { shifts: List<F64>, taken: Size = 0 }

pub fn Aims.of(pair: Pair, locked: Measure?) -> Aims { Aims { shifts: shifts(pair, locked) } }

pub fn Aims.is_empty(self) -> Bool { @shifts.is_empty() or @taken == plans.size }

// Whether those that are left only lay out again the sizes that have been tried.
pub fn Aims.has_tried_every_size(self) -> Bool { @is_empty() or plans[@taken].rank() > sizes_rank }

pub fn Aims.next(edit self) -> Aim? {
  while not @is_empty() {
    plan = plans[@taken]
    @taken += 1
    shift = @shifts.get(plan.shift) else continue
    return Aim { shift, growth: plan.growth, spacing: plan.spacing, band: plan.band }
  }

  none
}

// Returns a shift for each way in which the measures that go by size can lean together. It returns
// none at all for a pair that balancing can't change.
fn shifts(pair: Pair, locked: Measure?) -> List<F64> {
  var edges = List<F64>()
  for measure in by_size {
    ratio = log_ratio(pair, measure) else return []
    for edge in [-strong_edge, -lean_edge, lean_edge, strong_edge] {
      edges.push((edge - ratio) / power(measure))
    }
  }

  edges.sort_by(edge => edge)
  between = List.filled_by(edges.size - 1, i => (edges[i] + edges[i + 1]) / 2.0)
  all = [edges[0] - margin, edges[edges.size - 1] + margin] + between
  [0.0] + all.filter(shift => keeps_matches(pair, shift, locked))
}

fn keeps_matches(pair: Pair, shift: F64, locked: Measure?) -> Bool {
  by_size.all(measure => {
    not must_stay_matched(pair, measure, locked)
      or (log_ratio(pair, measure) is some(ratio)
        and (ratio + power(measure) * shift).abs() <= lean_edge)
  })
}

// The outline goes with the radius, and the areas with its square.
fn power(measure: Measure) -> F64 {
  if measure is :outline { 1.0 } else { 2.0 }
}
