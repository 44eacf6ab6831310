# Notes

## Open questions about the spec
None.

## Rules that must always hold
1. Adjusting never adds or removes a dot.
2. No two dots touch, and no dot is off its panel, whether I placed them, the program did or a file did.
3. A match is only called a match if it is one. One that I asked for and didn't get is shown as not reached.
4. A measure that picks out the larger number in every pair is flagged, whether by being higher or lower.
5. Adjusting keeps the measure that I locked, to 0.1% in each press, and never costs it a match. `m` leaves the other
   panel and the other pairs alone.
6. The exported coordinates are the dots that I saw, and the report beside them is about those dots.
7. Neither my set nor one put in its place is lost without my being told, unless it's put there during the save itself.
   A `set.json` that can't be read as a set is never overwritten unless a copy has been kept.
8. A measure or a set is called balanced exactly when it is.
9. Balancing never adds or removes a dot, makes dots touch or pushes one off its panel.
10. Balancing never costs me my lock, a match that I asked for, or a measure that was balanced.
11. Centring keeps the picture's shape: the same dots, of the same sizes, the same distances apart.
12. Centring changes no measure, and so no match, flag or verdict.
13. A picture is only called centred if it is.
14. An export is called out of date exactly when it is.
15. A percentage that's shown never contradicts a match or a strong lean.

## Other rules that a user would notice
- Two values match if the higher is at most 1% above the lower.
- Average dot size is a fifth measure, beside the spec's four.
- A measure that's higher with more dots in every pair, or lower in every pair, is flagged even if some of those pairs
  are matched, and the report says how many are. One pair that goes the other way by a hair clears it.
- The lock keeps its measure while another is matched. If the locked measure is itself the one to match, the other
  panel keeps its value and the current panel is brought to it.
- A lock doesn't remember the value at which it was set. Each press of `m` or `b` may move the measure by 0.1% of what
  it then is.
- `m` only reshapes the picture that's there, and never scatters it afresh, so it can miss a match that exists.
- Dots stay 0.5 units from each other and from the edge, and a radius is at least 0.5. Positions and sizes are whole
  hundredths of a unit.
- Spacing needs two dots, and dot size needs one. A pair that lacks a measure, or whose numbers are equal, neither
  raises that flag nor clears it. One pair in which the values are exactly equal does clear it.
- A match that's out of reach leaves the closest layout that was found. If that gains under 1%, or the other panel is
  empty, the dots stay put.
- A pair remembers each match that was asked for, unless that's undone. If a later edit or match spoils one, it's
  shown as not reached.
- `m` may move and resize any of the panel's dots. It tries resizing or spreading them all alike first, and
  makes their sizes or gaps uneven only if that isn't enough.
- `m` gives up after a second or two, which only happens with hundreds of dots.
- For the verdict, a pair leans higher or lower as its panel with more dots does, unless the measure is matched, a
  panel lacks it or the numbers are equal. A lean is strong if the higher value is more than 10% above the lower. A
  measure is balanced if its higher and lower leans are even, and its strong ones are too. Counts are even if they're
  equal, or one apart with neither zero.
- An empty panel has a total area, total outline and band area of zero, so a pair such as 0 and 8 leans strongly in
  those.
- The `set` row shows a flag in place of the verdict, even if the measure is balanced. The report has both.
- `b` may move and resize the dots of both panels, in any pair whose numbers differ. Each new radius is within 0.02 of
  the old one times one factor for its panel. It takes no radius below 1.00, and doesn't shrink one that's below.
- `b` doesn't count as asking for a match. It may undo one that wasn't asked for, unless that measure is locked.
- Where `b` must choose, an earlier measure outranks all the later ones together.
- If `b` can't balance one more measure, no dot changes. Otherwise one `u` takes all of it back. Neither key changes
  which pair is on the screen.
- `b`'s message begins "Balanced" if all five measures are. Otherwise it's a warning that begins "NOT REACHED", and
  names the unbalanced measures and no others.
- With no lock and no matches asked for, `b` balances 2 to 48 newly scattered pairs of 2 to 32 dots a panel, where one
  number is at most four times the other, so long as two pairs at least have numbers that differ. On any set it gives up
  after about ten seconds at most.
- A picture's centre is the average of its dots' centres, whatever their sizes. `c` slides all of the current panel's
  dots alike, to bring it to 50, 50. The slides across and down are each rounded to the nearest hundredth, and an exact
  half goes to the shorter slide. Nothing else centres a picture.
- `c`'s message begins "Centred", even if the slide comes to nothing. On an empty panel, or if a dot would end up
  within 0.5 of the edge or beyond it, it's a warning instead, and no dot moves.
- `c` is an edit by hand, and one step of undo. A cursor that's on a dot keeps its place on that dot, and any other stays
  where it is. A dot that's being carried is put down, even if there's no room to slide.
- Earlier edits are saved before `m` or `b` starts.
- There's one lock. It binds only `m` and `b`, and not edits by hand. Neither it nor the undo history is saved.
- A new pair's dots are scattered at random. It's refused if they find no room, which happens at about 1,800.
- Deleting the only pair empties it. While `D` asks, every key but `y`, `n` and `Esc` is ignored, even `q` and `e`.
- A key that changes nothing isn't a step of undo, and doesn't offer one. There's no redo.
- `set.json` has lengths in hundredths, and `coordinates.csv` has them in units. An export replaces the last one, and
  doesn't follow later edits. One that's cut short leaves no report, or the last export whole.
- An exported file that's there but can't be read makes the export out of date. The two files are read on opening, after
  `e` and at the end.
- If a save fails, the screen says so and editing goes on. If it still fails at the end, the set is printed, and the
  exit code is 1, unless a signal ended the program.
- `set.json` is compared byte for byte, before `m` and `b` too. One that the program may not read is a failed save, and
  so is a missing folder.
- The warning of an outside change has a row of its own, names the latest copy, and stays until the program ends.
- Only one copy of the program can have a folder open.
