// What each key does on the main screen.
import extra/term_ui as ui
import extra/tui { Key }
import ./app { App, adjusts_fairly, balances_fairly, centres_fairly }
import ./knob { Draft }
import ./measure { Measure }
import ./notice { Notice, tells_outcome, tells_verdict }

pub const help = """
  arrows  move the cursor            tab     go to the other panel
  . ,     next dot, previous         f       fine or coarse steps
  space   place a dot                x       remove the dot
  enter   pick up or put down        + -     resize the dot
  u       undo                       > <     resize all the panel's dots
  c       centre this panel's picture

  1-5     pick a measure
  m       adjust this panel until that measure matches the other panel
  l       lock that measure, so that matching another won't change it
  b       balance the whole set on all five, keeping your lock and matches

  n       new pair                   ] [     next pair, previous
  D       delete the pair            r       read the report
  q       quit                       e       export the dots and the report

  FLAG means that in every pair, the panel with more dots is higher in
  that measure, or in every pair it's lower. It's slight if every one of
  those pairs is within 1%, and so counts as matched. A measure is balanced
  if unmatched pairs lean higher as often as lower, and so do those over
  10% apart, or else UNBALANCED. Counts may be one apart if neither is 0.
  """

// This one writes files, so `press` leaves it to work.stet.
pub const export: Key = :char('e')

// These can take seconds, so the set is saved before them.
pub fn starts_search(key: Key) -> Bool { key is :char('m' | 'b') }

// Returns false if it doesn't handle the key.
pub fn press(edit app: App, key: Key) -> Bool {
  // Every search turns knobs, so a new key for one can't be left out of `starts_search`.
  claim if not starts_search(key) { Draft.turned never called }

  claim if key is :char('m') {
    adjusts_fairly(old app, app) and tells_outcome(app.notice, app.pair(), old app.target)
  }

  claim if key is :char('b') {
    balances_fairly(old app, app) and tells_verdict(app.notice, app.set.pairs)
  }

  claim if key is :char('c') { centres_fairly(old app, app) }

  // Only l changes the lock. It locks the chosen measure, or unlocks it.
  claim if key is not :char('l') { app.locked == old app.locked }
  claim if key is :char('l') {
    if old app.locked == app.target { app.locked is none } else { app.locked == app.target }
  }

  // Apart from undo, no one key takes away a pair, or more than one dot of a panel.
  claim if key is not :char('u') {
    app.set.pairs.size == (old app.set.pairs).size and every i in 0..app.set.pairs.size {
      app.set.pairs[i].left.count() + 1 >= (old app.set.pairs)[i].left.count()
        and app.set.pairs[i].right.count() + 1 >= (old app.set.pairs)[i].right.count()
    }
  }

  // Only balancing and undoing can reach a pair that isn't on the screen.
  claim if key is not :char('b' | 'u') {
    app.set.pairs.size == (old app.set.pairs).size and every i in 0..app.set.pairs.size {
      i == old app.set.current or app.set.pairs[i] == (old app.set.pairs)[i]
    }
  }

  app.notice = Notice {}
  match key {
    :left => app.move(-1, 0)
    :right => app.move(1, 0)
    :up => app.move(0, -1)
    :down => app.move(0, 1)
    :tab => app.cursor.switch_side()
    :char('.') => app.jump(1)
    :char(',') => app.jump(-1)
    :char('f') => app.toggle_steps()
    :char(' ') => app.place_dot()
    :enter => app.toggle_carrying()
    :char('x') | :delete | :backspace => app.remove_dot()
    :char('+' | '=') => app.resize_dot(1)
    :char('-') => app.resize_dot(-1)
    :char('>') => app.resize_all(1)
    :char('<') => app.resize_all(-1)
    :char('c') => app.centre_picture()
    :char(digit) if measure_for(digit) is some(measure) => app.target = measure
    :char('l') => app.toggle_lock()
    :char('m') => app.match_target()
    :char('b') => app.balance_set()
    :char('n') => app.ask_for_numbers()
    :char(']') | :page_down => app.turn_page(1)
    :char('[') | :page_up => app.turn_page(-1)
    :char('D') => app.dialog = :delete_pair
    :char('u') => app.undo()
    :char('r') => app.dialog = :report
    :char('?') => app.dialog = :help
    :char('q') => ui.quit()
    else => return false
  }

  true
}

// The measures are numbered from 1, in the order of their columns.
fn measure_for(digit: Char) -> Measure? { try Measure.all.get(try digit.to_digit(10) - 1) }
