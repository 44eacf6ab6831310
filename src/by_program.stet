// The edits that the program works out: matching, balancing and centring, each after its promise.
part of app

// The current pair has had a fair adjustment, under the lock, and no other pair has changed.
pub spec fn adjusts_fairly(before: App, after: App) -> Bool {
  after.set.current == before.set.current
    and after.set.pairs.size == before.set.pairs.size
    and is_fair_adjustment(
      before.set.pairs[before.set.current],
      after.set.pairs[before.set.current],
      before.cursor.side,
      before.target,
      before.locked,
    )
    and every i in 0..before.set.pairs.size {
      i == before.set.current or after.set.pairs[i] == before.set.pairs[i]
    }
}

// Adjusts the current panel until the chosen measure matches the other panel's.
pub fn App.match_target(edit self) {
  claim @set.pairs.size == (old @set.pairs).size and every i in 0..@set.pairs.size {
    @set.pairs[i].left.count() == (old @set.pairs)[i].left.count()
      and @set.pairs[i].right.count() == (old @set.pairs)[i].right.count()
  }

  claim adjusts_fairly(old self, self)
  claim @locked == old @locked and @target == old @target
  claim tells_outcome(@notice, @pair(), @target)

  before = copy @pair()
  @set.replace_pair(adjusted(before, @cursor.side, @target, @locked))
  @cursor.put_down()
  @notice = match_outcome(before, @pair(), @target, @locked)
}

// The set is as it was, with no new step of undo. Or it has had a fair gain, which is one step.
pub spec fn balances_fairly(before: App, after: App) -> Bool {
  after.set.current == before.set.current
    and if after.set.pairs == before.set.pairs {
      adds_no_step(before.set, after.set)
    } else {
      is_fair_gain(before.set.pairs, after.set.pairs, before.locked)
        and adds_step_for_all(before.set, after.set)
    }
}

// Adjusts the whole set toward balance on all five measures.
pub fn App.balance_set(edit self) {
  claim balances_fairly(old self, self) and @locked == old @locked
  claim tells_verdict(@notice, @set.pairs)

  pairs = rebalanced(@set.pairs, @locked)
  has_changed = pairs != @set.pairs
  if has_changed { @set.replace_all(pairs) }
  @cursor.put_down()
  @notice = balance_outcome(@set.pairs, has_changed)
}

// The current panel has the same picture, and the rest of the set is as it was. The notice says
// "Centred" exactly if the picture now is. Otherwise it's a warning, and no dot has moved.
pub spec fn centres_fairly(before: App, after: App) -> Bool {
  (was, now, side) = (before.pair(), after.pair(), before.cursor.side)
  after.set.current == before.set.current
    and after.set.pairs.size == before.set.pairs.size
    and (every i in 0..before.set.pairs.size {
      i == before.set.current or after.set.pairs[i] == before.set.pairs[i]
    })
    and is_same_picture(was.panel(side), now.panel(side))
    and now.panel(side.other()) == was.panel(side.other())
    and now.asked == was.asked
    and after.notice.text.starts_with("Centred") == is_centred(now.panel(side).dots)
    and (is_centred(now.panel(side).dots) or (after.notice.is_warning and now == was))
}

// Slides the current panel's picture to its middle, with the cursor if that's on a dot.
pub fn App.centre_picture(edit self) {
  claim centres_fairly(old self, self) and @locked == old @locked

  @cursor.put_down()
  if @panel().count() == 0 { return @warn("This panel has no dots.") }
  panel = centred(@panel()) catch misfit { return @refuse(misfit) }
  if panel == @panel() { return @say("Centred already. No dot has changed.") }

  if @chosen() is some((index, dot)) { @cursor.slide_with(dot, panel.dots[index]) }
  @set_panel(panel)
  @say("Centred the picture. Press u to undo.")
}
