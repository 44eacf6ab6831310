# Dot Display Balancer

A full-screen terminal program for arranging pairs of dot pictures for infant number studies. You place and
resize dots, ask it to match one measure while another is locked, and export the coordinates with a report. It
flags any measure that would let a baby find the larger number without noticing number, and one key
balances the whole set.

## Running it

    stet build
    tmp/main my-study

The folder `my-study` is made if it's new, and the set is saved there as you work. It wants a terminal of at
least 80 by 24 whose font has braille characters. A larger one gives sharper pictures.

A new set starts with 8 dots against 16, all one size. Try this:

1. Press `Tab` `l` `m`. That goes to the right panel, locks total area and matches it. The 16 dots shrink.
2. Press `4` `m`. Band area is matched too, while total area holds.
3. Press `5` `m`. Dot size can't match while total area does, so it says NOT REACHED. Press `u` to take that back.
4. Press `n`, type `16 8` and press `Enter` for a second pair. Dot size is equal in it, so that flag clears.
5. Press `n`, type `8 16` and press `Enter` for a third. Press `1` `l` to unlock total area, and `b` to balance the set.
6. Press `e`, and then `q`. The folder now has `coordinates.csv` and `report.txt`.

| Keys | What they do |
|-|-|
| arrows, `Tab` | Move the cursor, and go to the other panel |
| `.` `,` | Go to the next dot, or the one before |
| `Space`, `x` | Place a dot, or remove it |
| `Enter` | Pick a dot up to move it with the arrows, or put it down |
| `+` `-`, `>` `<` | Resize one dot, or all of the panel's |
| `c` | Centre the current panel's picture |
| `f` | Switch between coarse and fine steps |
| `1` to `5` | Pick a measure |
| `m` | Adjust the current panel until that measure matches the other panel's |
| `l` | Lock that measure, or unlock it |
| `b` | Adjust the whole set toward balance on all five measures |
| `n`, `]` `[` | Add a pair, and go to the next or the one before |
| `D` | Delete the pair. It asks first: `y` deletes, and `n` or `Esc` cancels |
| `u` | Undo |
| `r`, `e` | Read the report, or export it with the coordinates |
| `?`, `q` | List the keys, or quit |

## The measures

A panel is 100 units square, so scale the coordinates to your display. They're the dots' centres, from the top
left corner.

| Measure | What it is |
|-|-|
| total area | The areas of all the dots, added up |
| total outline | Their circumferences, added up |
| spacing | The average gap from each dot to its nearest neighbour, edge to edge |
| band area | The area inside a band stretched around the dots' edges |
| dot size | The average area of one dot |

Two values **match** if the higher is at most 1% above the lower. A measure is **flagged** if the panel with more
dots is higher in it in every pair, or lower in every pair. A pair such as 8 and 16 can't match on all five, so a set
needs pairs that lean different ways.

Values are compared to four decimal places and shown to two, so two that look the same can still raise a flag.

In total area, total outline and dot size, matches, strong leans and percentages come straight from the radii, so
rounding leaves no margin: exactly 1% apart is a match, and exactly 10% apart isn't strong. In spacing and band area they
go by the four-place values, which can shift a ratio by up to about 0.02% for the smallest dots and gaps.

Percentages are shown to the nearest tenth. But values that don't match show at least 1.1%, and those that are more than
10% apart show at least 10.1%.

## Balance

A set with no flags can still give the answer away in eleven pairs of twelve, so each measure also gets a verdict.

- A pair **leans** higher or lower as its panel with more dots does. It doesn't lean if the measure is matched, a panel
  lacks it, or the numbers are equal. A lean is **strong** if the higher value is more than 10% above the lower.
- Two counts are **even** if they're equal, or one apart with neither zero.
- A measure is **balanced** if its higher and lower leans are even, and its strong ones are even too.

The `set` row says "balanced" or "UNBALANCED" wherever there's no flag. The report has a line for every measure:

    UNBALANCED total outline: higher in 2 (1 strong), lower in 2 (0 strong)

**`b`** moves and resizes dots in any pair whose numbers differ, until all five measures are balanced. It resizes a
panel's dots all alike, and shrinks none below a radius of 1.00. It keeps your lock, the matches that you asked for and
have, and every measure that's already balanced. Where it must choose among the others, it prefers them in their
numbered order, and says NOT REACHED with the names of those that are left. If it can't balance one more, no dot
changes. Otherwise one `u` takes all of it back. It usually takes under a second, and gives up after about ten.

**Matching total area in many pairs keeps dot size unbalanced.** If 16 dots cover the same area as 8, they're half the
size, so each such pair leans strongly lower in dot size. Only a pair whose more numerous dots are the larger ones can
offset that, and it leans higher in total area. That in turn takes a pair that's lower in total area, and so lower in
dot size again. With more than two such matches, the counts can't be even in both, and `b` prefers total area.
Total outline is caught in the same way. To balance all five, press `b` without matching total area first.

## Centring

A picture that sits off to one side draws the eye. **`c`** slides all of the current panel's dots by the same amount, so
that the average of their centres is at 50, 50, to the nearest hundredth. Each dot counts once, whatever its size. No
measure changes, so neither does any match, flag or verdict, and one `u` takes it back.

If the slide would push a dot off the panel, or within 0.5 of its edge, `c` says "No room" and no dot moves. That's
common after matching spacing or band area, which can spread the dots to the edges. Carry the dot that's furthest from
the others toward them, press `c` again, and check that the match still holds.

New pairs aren't centred, and `m` and `b` can move a picture off centre, so centre last.

## Your files

**`e` replaces any files named `coordinates.csv` and `report.txt`** in the folder, without asking, whoever wrote them.

An export is **out of date** if the folder has either of those files, and they aren't both what `e` would write now. The
screen then says EXPORT OUT OF DATE, and so does a line that's printed after it closes. That follows every edit and
undo. If something else changes those two files, the screen only notices when you next open the set.

**If something else changes `set.json` while it's open,** as a shared drive might, the program notices at its next save,
or when it ends. A missing file is written again. A changed one is first kept, byte for byte, as `set.outside-1.json` or
the next unused number, and then the open set is saved. A warning names the copy, and so does a line that's printed
after the screen closes. To open a copy, put it in another folder as `set.json`.

If the copy can't be kept, `set.json` is left alone and the screen says NOT SAVED. A change that's made during the save
itself can be missed, and lost.

## What the lock holds

- **The 0.1% is for each press of `m` or `b`, and can add up.** The lock doesn't remember the value at which you set it.
  Over 100 presses of `m` it usually moves by under 0.2%, but in trials it has moved by 1.2% with four dots, and by 2%
  with two. The rule alone would allow about 10%.
- **A locked measure that's matched stays matched,** however often you press `m` or `b`. So match it first.
  If you then adjust only one panel with `m`, it stays within 1% of the other's value, which doesn't move. If you adjust
  both, the two can drift together.
- Matching the locked measure itself moves it as far as that takes. Edits by hand and undo ignore the lock.

## What you can rely on

The proofs have three limits in common:
- They don't rule out a crash.
- Flags and the lock go by the program's own values, rounded to four places. So do matches and balance in spacing and
  band area. That its value for band area is the true area is only tested.
- They cover the words for a status, a flag or a verdict. That those appear in the right place on the screen, or under
  the right pair in the report, is only tested.

**Proved:**
- **Measures.** A panel's values are always those of the dots that it has now. Total area, total outline and dot size
  are within 0.000051 of their formulas. So is spacing, apart from the computer's tiny rounding of each gap and their sum.
- **The `m` key** keeps the number of dots, the other panel and every other pair, and never widens the difference between
  the two values. Its message begins with "Matched" if they're then within 1%, and otherwise with "NOT REACHED".
  If either panel is empty or lacks the measure, no dot changes.
- **The main screen's keys.** Only `l` changes the lock, and only `b` and `u` can change a pair that isn't shown. Only
  `u` can take away a pair, or more than one dot of a panel. The proof leaves out `e`, and the boxes that add and delete
  a pair.
- **Statuses.** A measure is called "matched" exactly when its values are within 1%, and "NOT REACHED" exactly when
  they aren't and a match was asked for. That holds both on the screen and in the report.
- **Flags.** A pair counts if its numbers differ and both panels have the measure. A measure is flagged exactly when
  some pair counts, and it picks out the larger number in all that do. The screen says "slight" only if all of those
  pairs are matched.
- **Verdicts.** The report has a line for each measure that begins "balanced" if it is, and "UNBALANCED" if it isn't.
  No line begins with the wrong one. The screen's cell says the same, unless it shows a flag.
- **The `b` key's** message begins with "Balanced" if all five measures then are, and is otherwise a warning that begins
  with "NOT REACHED". The pair on the screen stays the same one. If it changes the set, it records the old one as one
  step of undo, and otherwise it records none.
- **The `c` key** keeps the panel's dots, their order, their sizes and their distances apart. All five values stay the
  same, so no match, flag or verdict changes. It leaves the other panel and the matches that you asked for alone.
- **`c`'s message** begins with "Centred" exactly when the picture's centre is then within 0.005 of 50, both across and
  down. Otherwise it's a warning, and no dot has moved.
- **The slide for centring** is worked out as the shortest that centres the picture, and is only refused if it would
  leave a dot too near an edge. That pressing `c` makes this slide is only tested.
- **The report's text** has a FLAG line for every flagged measure, which says higher or lower, and a NOT REACHED line
  for every miss in every pair. No other line begins with those words. Its counts, values and percentages are only
  tested.
- **The coordinates** have one row for each dot of the set, with its exact place and radius, and no other rows.
- **An export** removes the old report, and then writes those two texts for the whole set. If it fails, it warns.
- **An export is found out of date** exactly when the files, as they were last read, fit the rule above. Reading them,
  comparing after each key and showing the warning are only tested.
- **Saving.** What's saved reads back as the same set. The set is never saved unless `set.json` was read first, or
  was missing. If the last save fails, the whole set is printed.
- **Outside changes.** Every save, and the end, reads `set.json` first. Bytes that the program doesn't expect there are
  saved over only once they're in a new file, and no others are copied. That it expects just what it last read, wrote
  or tried to write, and that you're shown the copy's name, is only tested.

**Checked each time,** with a proof that the check is right and that nothing gets around it:
- No two dots touch and none is off its panel, whether they were placed, adjusted or read from a file.
- In **one press** of `m` for another measure, a locked one moves by no more than 0.1% of what it was just before
  that press. If it was matched, it stays matched, through any number of presses. See "What the lock holds".
- `b` changes the set only if that balances one more measure and unbalances none. Every panel keeps its number of dots,
  and pairs whose numbers are equal don't change. A panel's new radii are within 0.02 of the old ones times one factor,
  and none shrinks to under 1.00. The locked measure moves by 0.1% at most in every panel. No match that's locked or was
  asked for is lost, and no request is added or forgotten.

**Only tested:**
- Band area, against hand-worked cases and a slow model.
- That rounding to four places shifts no match or flag by more than about 0.02%, even for the smallest dots and gaps.
- That the search finds a match. It's tested on the usual numbers from 2 to 32, and may miss a match that exists.
- That `b` finds a balance, prefers the earlier measures, names those that are left and stops in time. With no lock or
  matches, it's tested on 2 to 48 newly scattered pairs of 2 to 32 dots, where one number is at most four times the other
  and two pairs at least have numbers that differ. Elsewhere it may miss a balance that exists. It's likeliest to miss
  band area, in a lone pair or under a lock on spacing, when a panel has four dots or fewer.
- That `c` centres a picture whenever there's room, takes the cursor along, puts down a carried dot and is one step of undo.
- How far a lock drifts, in one layout only. That one stays within 0.2% over 100 presses, but others drift further.
- That a percentage which is shown is the nearest tenth that agrees with the match and the lean.
- The report's tallies and the counts in its verdicts, against a plain count, and the figures in each pair's table.
- That a key which you type reaches its action, editing by hand, undo, the numbers of dots in a new pair, and that only
  `y` deletes one.
- That the screen draws the current pair's dots, and shows the right cells and messages.
- That edits are saved within a second and before any search, that the set which was read is the one that's opened,
  that a second copy is kept out, and what a failing disk or a power cut leaves. If you suspend the program with Ctrl-Z,
  an edit that isn't saved yet waits until it resumes.
