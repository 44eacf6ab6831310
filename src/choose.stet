// Chooses one version of each pair, so that the measures that are wanted come out balanced.
import random { Rng }
import ./measure { Measure }
import ./verdict { Tally, Lean }

// All that the choice needs to know of one version of a pair. `leans` is in the measures' order,
// and `cost` says how much the pair has been changed.
pub data Option { leans: List<Lean>, cost: F64 }

// Small menus leave the fewest ways, so they're given fresh starts up to this many options in all.
const options_per_search = 4000

const max_sweeps = 120

// What one lean too many costs at first, and how much that may rise after each sweep.
const first_weight = 0.01
const max_rise = 0.4

// This outweighs any saving in cost.
const last_weight = 1e9

// Returns an index into each menu, or none if it finds no way. The first of each is the pair as it
// is now.
pub fn balancing(menus: [List<Option>], wanted: [Measure]) -> List<Size>? {
  var rng = random.new(0)
  for _ in 0..=options_per_search / (menus.sum(menu => menu.size) + 1) {
    if attempt(menus, wanted, edit rng) is some(picks) { return picks }
  }

  none
}

// Goes through the pairs again and again, and gives each the option that's cheapest, counting a
// charge for each measure that's out of balance. The charge rises for as long as a measure stays
// so. Mild changes are therefore tried first, and a dead end doesn't stay one.
fn attempt(menus: [List<Option>], wanted: [Measure], edit rng: Rng) -> List<Size>? {
  var picks = List.filled(menus.size, Size(0))
  var charges = wanted.map(measure => Charge { measure, tally: Tally {}, weight: first_weight })
  for menu in menus { count(edit charges, menu[0], 1) }

  var order = List.filled_by(menus.size, i => i).filter(i => menus[i].size > 1)
  for _ in 0..max_sweeps {
    // In a fixed order, which way a pair leans would follow from its place in the set.
    rng.shuffle(edit order)
    for i in order {
      if not is_even(charges) { pick_again(menus[i], edit picks[i], edit charges) }
    }

    if is_even(charges) { break }
    for edit charge in charges {
      if not charge.tally.is_even() { charge.weight *= 1.0 + max_rise * rng.float() }
    }
  }

  if not is_even(charges) { return none }

  // One more sweep takes back the changes that turned out not to be needed.
  for edit charge in charges { charge.weight = last_weight }
  for i in order { pick_again(menus[i], edit picks[i], edit charges) }
  picks
}

type Charge { measure: Measure, tally: Tally, weight: F64 }

fn is_even(charges: [Charge]) -> Bool { charges.all(charge => charge.tally.is_even()) }

fn count(edit charges: [Charge], option: Option, times: Int) {
  for edit charge in charges { charge.tally.add(option.leans[Int(charge.measure)], times) }
}

fn Charge.with_option(self, option: Option) -> F64 {
  var tally = @tally
  tally.add(option.leans[Int(@measure)], 1)
  @weight * F64(tally.excess())
}

fn pick_again(menu: [Option], edit pick: Size, edit charges: [Charge]) {
  count(edit charges, menu[pick], -1)
  pick = menu.find_min_by(option => option.cost + charges.sum(charge => charge.with_option(option)))
    else panic("a pair can always stay as it is")
  count(edit charges, menu[pick], 1)
}

// Adds to `kept` each of the other measures that can be balanced too, going in their order. Returns
// all of those, with the picks that balance them. The set has to be balanced in `kept` already.
pub fn preferred(
  menus: [List<Option>],
  kept: [Measure],
  others: [Measure],
) -> (List<Measure>, List<Size>) {
  var reached = copy kept, picks = List.filled(menus.size, Size(0))
  for measure in others {
    picks = balancing(menus, copy reached + [measure]) else continue
    reached.push(measure)
  }

  (reached, picks)
}
