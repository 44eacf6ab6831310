# Notes

## Open questions about the spec
- **What does a lock hold?** "She locks one measure and asks the program to adjust toward a match" may mean
  "keep this one while you match another", or "match this one". Both work. The lock keeps its measure while
  another is matched. If the locked measure is itself the one to match, the other panel keeps its value and the
  current panel is brought to it.
- **Should a lock remember the value at which it was set?** It doesn't. Each press of `m` may move the measure by
  0.1% of what it then is, so many presses can move it further. README.md says exactly what holds.
  Remembering would stop that, but needs a rule for what an edit by hand, an undo or another pair does to the value.
- **May `m` start a picture afresh?** It only reshapes the one that's there, so it can miss a match that exists. A
  straight row of 8 dots missed a scattered panel's spacing in 19 of 50 trials, and said NOT REACHED. Scattering the
  dots again might reach more, but would lose her arrangement.
- **How close is a match?** The spec doesn't say. Here the higher value is at most 1% above the lower.
- **Does a tiny difference "pick out" the larger number?** Here it does, since a missed flag costs more than a
  needless one. A measure that leans the same way in every pair is flagged even if some of those pairs are
  matched, and the report says how many are. Likewise, one pair that leans the other way by a hair clears it.
- **Is the size of one dot a measure?** The spec lists four measures, but also asks that size doesn't give the
  answer away. Matching total area in every pair makes the more numerous dots the smaller ones every time, so
  average dot size is a fifth measure here.

## Rules that must always hold
1. Adjusting never adds or removes a dot.
2. No two dots touch, and no dot is off its panel, whether I placed them, the program did or a file did.
3. A match is only called a match if it is one. One that I asked for and didn't get is shown as not reached.
4. A measure that picks out the larger number in every pair is flagged, whether by being higher or lower.
5. Adjusting keeps the measure that I locked, to 0.1% in each press, and never costs it a match. It leaves the other
   panel and the other pairs alone.
6. The exported coordinates are the dots that I saw, and the report beside them is about those dots.
7. My work isn't lost without my being told, and a file that can't be read is never overwritten.

## Other rules that a user would notice
- Dots stay 0.5 units from each other and from the edge, and a radius is at least 0.5. Positions and sizes are whole
  hundredths of a unit.
- Spacing needs two dots, and dot size needs one. A pair that lacks a measure, or whose numbers are equal, neither
  raises that flag nor clears it. One pair in which the values are exactly equal does clear it.
- A match that's out of reach leaves the closest layout that was found. If that gains under 1%, the dots stay put.
- A pair remembers each match that was asked for, unless that's undone. If a later edit or match spoils one, it's
  shown as not reached.
- Adjusting may move and resize any of the panel's dots. It tries resizing or spreading them all alike first, and
  makes their sizes or gaps uneven only if that isn't enough.
- The search gives up after a second or two, which only happens with hundreds of dots.
- There's one lock. It binds only `m`, and not edits by hand. Neither it nor the undo history is saved.
- A new pair's dots are scattered at random. It's refused if they find no room, which happens at about 1,800.
- Deleting the only pair empties it.
- A key that changes nothing isn't a step of undo, and doesn't offer one. There's no redo.
- `set.json` has lengths in hundredths, and `coordinates.csv` has them in units. An export replaces the last one, and
  doesn't follow later edits. One that's cut short leaves no report, or the last export whole.
- If a save fails, the screen says so and editing goes on. If it still fails at the end, the set is printed, and the
  exit code is 1, unless a signal ended the program.
- Only one copy of the program can have a folder open. It doesn't notice if something else changes or removes
  `set.json` meanwhile.
