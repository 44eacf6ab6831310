# Notes

## Open questions about the spec
None.

## Rules that must always hold
1. No two dots touch, and no dot is off its panel, whether I placed them, the program did or a file did. Matching and
   balancing never add or remove a dot.
2. What I'm told is true. A measure is called matched or balanced, a set balanced, a picture centred and an export out
   of date exactly when it is. A match that I asked for and don't have is shown as not reached, and a percentage never
   contradicts a match or a strong lean.
3. A measure that picks out the larger number in every pair is flagged, whether by being higher or lower.
4. Matching and balancing keep the measure that I locked, to 0.1% in each press, and never cost it a match. Matching
   leaves the other panel and the other pairs alone. Balancing never costs me a match that I asked for, or a measure
   that was balanced.
5. Centring keeps the same dots, of the same sizes, the same distances apart. So it changes no measure, match, flag or
   verdict.
6. The exported coordinates are the dots that I saw, and the report beside them is about those dots.
7. Neither my set nor one put in its place is lost without my being told, unless it's put there during the save itself.
   A `set.json` that can't be read as a set is never overwritten unless a copy has been kept.

## Other rules that a user would notice
These are the ones that neither SPEC.md nor README.md gives.

**Dots and measures**
- Dots stay 0.5 units from each other and from the edge, and a radius is at least 0.5. Positions and sizes are whole
  hundredths of a unit.
- Spacing needs two dots, and dot size needs one. An empty panel's other three measures are zero, so a pair such as 0
  and 8 leans strongly in those.
- A matched pair still counts toward a flag, and the report says how many are matched. One pair whose values are equal,
  or go the other way by a hair, clears the flag. So a measure can be both balanced and flagged.

**Matching and balancing**
- There's one lock, so locking a measure unlocks any other.
- `m` reshapes the picture that's there, and never scatters it afresh. It tries resizing or spreading the dots all alike
  first, and makes their sizes or gaps uneven only if that isn't enough.
- A match that's out of reach leaves the closest layout that was found, unless that gains under 1%. `m` gives up after
  a second or two, which only happens with hundreds of dots.
- A pair remembers each match that was asked for, unless that's undone. If a later edit or match spoils one, it's
  shown as not reached.
- `b` doesn't count as asking for a match. It may undo one that wasn't asked for, unless that measure is locked.
- `b` goes by the verdicts alone. It can leave a flag or raise a new one, and its message doesn't mention that.
- Neither `b` nor its undo changes which pair is on the screen.

**Editing**
- `c` rounds an exact half to the shorter slide. It says "Centred" even if the slide comes to nothing, and only warns
  on an empty panel.
- After `c`, a cursor that was on a dot keeps its place on that dot, and any other stays where it is. A dot that's being
  carried is put down, even if there's no room to slide.
- A new pair's dots are scattered at random. It's refused if they find no room, which happens at about 1,800.
- Deleting the only pair empties it. While `D` asks, every key but `y`, `n` and `Esc` is ignored, even `q` and `e`.
- A key that changes nothing isn't a step of undo, and doesn't offer one. There's no redo.

**Files**
- `set.json` has lengths in hundredths, and `coordinates.csv` has them in units. The lock, the picked measure and the
  undo history aren't saved.
- If a save fails, editing goes on. If it still fails at the end, the exit code is 1, unless a signal ended the program.
  A `set.json` that the program may not read is a failed save, and so is a missing folder.
- `set.json` is compared byte for byte, before `m` and `b` too. The warning of an outside change has a row of its own,
  names the latest copy, and stays until the program ends.
- The exported files are read on opening, after `e` and at the end. One that's there but can't be read makes the export
  out of date.
