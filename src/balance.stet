// Balances a whole set. Each pair gets a menu of ways in which it could be reshaped, and the menus
// grow until some choice from them is as good as can be hoped for, or the effort is used up.
import ./aims { Aims, by_size }
import ./choose { Option, balancing, preferred }
import ./effort { Effort }
import ./fair { allows, allows_set, is_fair_gain }
import ./measure { Measure }
import ./pair { Pair, Side }
import ./reshape { log_value, reshaped }
import ./verdict { lean, unbalanced_measures }

// The work that the pairs share at first, which takes about a tenth of a second.
const first_round = 100_000_000

// Returns the pairs as they are, unless it can balance one more measure. Others may stay
// unbalanced.
pub fn rebalanced(pairs: [Pair], locked: Measure?) -> List<Pair> {
  claim result == pairs or is_fair_gain(pairs, result, locked)

  if unbalanced_measures(pairs).is_empty() { return pairs }
  proposed = searched(pairs, locked)
  if allows_set(pairs, proposed, locked) { proposed } else { pairs }
}

fn searched(pairs: [Pair], locked: Measure?) -> List<Pair> {
  uneven = unbalanced_measures(pairs)
  kept = Measure.all.filter(measure => not uneven.has(measure))
  var menus = pairs.map(pair => Menu.of(pair, locked)), effort = Effort.for_balancing()

  // Every pair gets the same allowance, so that a crowded one can't starve the others.
  var allowance = first_round / pairs.size + 1
  loop {
    for edit menu in menus { menu.grow(allowance, locked, edit effort) }
    options = menus.map(menu => menu.options)
    if effort.is_used_up() or menus.all(menu => menu.aims.is_empty()) {
      return picked(menus, preferred(options, kept, uneven).1)
    }

    has_every_size = menus.all(menu => menu.aims.has_tried_every_size())
    hoped = if has_every_size { best_hope(options, kept, locked) } else { copy kept + copy uneven }

    if balancing(options, hoped) is some(picks) { return picked(menus, picks) }
    allowance *= 3
  }
}

// Once every size has been tried, longer menus can only help spacing and band area, and not even
// those if they're locked.
fn best_hope(options: [List<Option>], kept: [Measure], locked: Measure?) -> List<Measure> {
  (sizes, _) = preferred(
    options,
    by_size.filter(measure => kept.has(measure)),
    by_size.filter(measure => not kept.has(measure)),
  )

  sizes + [Measure.spacing, :band].filter(measure => kept.has(measure) or locked != measure)
}

fn picked(menus: [Menu], picks: [Size]) -> List<Pair> {
  List.filled_by(menus.size, i => menus[i].versions[picks[i]])
}

// The mildest version of a pair that has been found for each way of leaning, with the pair itself
// first.
type Menu { versions: List<Pair>, options: List<Option>, aims: Aims, spent: Int }

// A crowded pair begins in debt by about the work of one aim, and so waits for a later round.
fn Menu.of(pair: Pair, locked: Measure?) -> Menu {
  count = pair.left.count() + pair.right.count()
  Menu {
    versions: [pair],
    options: [option(pair, pair)],
    aims: Aims.of(pair, locked),
    spent: 50 * count * count,
  }
}

// Besides its turns, each aim is checked, and each option is weighed in every choice.
const work_per_aim = 1000
const work_per_option = 50_000

fn Menu.grow(edit self, allowance: Int, locked: Measure?, edit effort: Effort) {
  while @spent < allowance and not effort.is_used_up() and @aims.next() is some(aim) {
    before = effort.spent
    effort.spent += work_per_aim
    if reshaped(@versions[0], aim, locked, edit effort) is some(version) {
      if allows(@versions[0], version, locked) { @offer(version, edit effort) }
    }

    @spent += effort.spent - before
  }
}

fn Menu.offer(edit self, take version: Pair, edit effort: Effort) {
  offered = option(@versions[0], version)
  if @options.find_where(known => known.leans == offered.leans) is some(i) {
    if offered.cost < @options[i].cost { (@options[i], @versions[i]) = (offered, version) }
  } else {
    @options.push(offered)
    @versions.push(version)
    effort.spent += work_per_option
  }
}

// The cost adds up squares, so that several small changes are preferred to one that's drastic.
fn option(original: Pair, version: Pair) -> Option {
  cost = Side.all.sum(side => Measure.all.sum(measure => {
    was = log_value(original.panel(side), measure) else return 0.0
    now = log_value(version.panel(side), measure) else return 0.0
    (now - was) * (now - was)
  }))

  Option { leans: Measure.all.map(measure => lean(version, measure)), cost }
}
