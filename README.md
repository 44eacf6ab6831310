# Dot Display Balancer

This program helps you make pairs of dot pictures for studies of whether babies notice number. If the picture with more
dots always has more ink or covers more ground, a baby can pick it out without noticing number at all. So the program
measures five such things, flags any that gives the larger number away, and adjusts the dots to even them out across
your set. It then exports the dots' coordinates, with a report on the whole set.

## Making a set

The program fills the terminal, which needs to be at least 80 by 24, with a font that has braille characters. A larger
one gives sharper pictures. Build it, and run it on a new folder:

    stet build
    tmp/main my-study

It makes the folder `my-study`, and saves the set there as you work. This example places a few dots by hand, so that you
get the same result every time.

1. **Make the set.** It starts with 8 dots against 16, so press `D` and then `y` to empty that pair.
   - Press `Space`, Right four times and `Space`, which places two dots.
   - Press `Tab` for the other panel. Press `Space`, Up four times, `Space`, Left four times and `Space`, for three dots.
   - Press `n`, type `0 0` and press `Enter` to add an empty pair. Repeat the two lines above, which now put the three
     dots on the left. The `set` row says "FLAG: higher" under each measure that gives the answer away.
2. **Balance it.** Press `b`. The dots move and change size, and the screen says "Balanced on all five measures."
3. **Centre it.** Press `c`, `Tab` and `c` to centre both pictures. Press `]` for the other pair, and do the same.
4. **Export it.** Press `e`, and then `q` to quit. The folder now has `coordinates.csv`, and a `report.txt` that begins:

```
Dot Display Balancer: report on 2 pairs

Measures that pick out the larger number in every pair
  None.

Matches that were asked for and not reached
  None.

Whether each measure leans both ways evenly
  balanced total area: higher in 1 (1 strong), lower in 1 (1 strong)
  balanced total outline: higher in 1 (1 strong), lower in 1 (1 strong)
  balanced spacing: higher in 1 (0 strong), lower in 1 (0 strong)
  balanced band area: higher in 1 (1 strong), lower in 1 (1 strong)
  balanced dot size: higher in 1 (1 strong), lower in 1 (1 strong)
```

For a real study, let the program place the dots in step 1. Keep the first pair, and add each other by pressing `n` and
typing its numbers, such as `16 8`. Those dots are scattered at random, so `c` will sometimes say "No room", and
"Centring" below says what to do then.

## The keys

| Keys | What they do |
|-|-|
| arrows, `Tab` | Move the cursor, and go to the other panel |
| `.` `,` | Go to the next dot, or the one before |
| `Space`, `x` | Place a dot, or remove it |
| `Enter` | Pick a dot up to move it with the arrows, or put it down |
| `+` `-`, `>` `<` | Resize one dot, or all of the panel's |
| `c` | Centre the current panel's picture |
| `f` | Switch between coarse and fine steps |
| `1` to `5` | Pick a measure |
| `m` | Adjust the current panel until that measure matches the other panel's |
| `l` | Lock that measure, or unlock it |
| `b` | Adjust the whole set toward balance on all five measures |
| `n`, `]` `[` | Add a pair, and go to the next or the one before |
| `D` | Delete the pair. It asks first: `y` deletes, and `n` or `Esc` cancels |
| `u` | Undo |
| `r`, `e` | Read the report, or export it with the coordinates |
| `?`, `q` | List the keys, or quit |

## The measures

A panel is 100 units square, so scale the coordinates to your display. They're the dots' centres, from the top
left corner.

| Measure | What it is |
|-|-|
| total area | The areas of all the dots, added up |
| total outline | Their circumferences, added up |
| spacing | The average gap from each dot to its nearest neighbour, edge to edge |
| band area | The area inside a band stretched around the dots' edges |
| dot size | The average area of one dot |

Two values **match** if the higher is at most 1% above the lower. A measure is **flagged** if the panel with more
dots is higher in it in every pair, or lower in every pair. Only pairs whose numbers differ, and whose panels both have
the measure, count for that. The screen calls a flag "slight" if all of those pairs are matched.

A match that you asked for with `m` and don't have is shown as NOT REACHED. If either panel is empty or lacks the measure,
`m` changes no dot. A pair such as 8 and 16 can't match on all five, so a set needs pairs that lean different ways.

Values are compared to four decimal places and shown to two, so two that look the same can still raise a flag.

In total area, total outline and dot size, matches, strong leans and percentages come straight from the radii, so
rounding leaves no margin: exactly 1% apart is a match, and exactly 10% apart isn't strong. In spacing and band area they
go by the four-place values, which can shift a ratio by up to about 0.02% for the smallest dots and gaps.

Percentages are shown to the nearest tenth. But values that don't match show at least 1.1%, and those that are more than
10% apart show at least 10.1%.

## Balance

A set with no flags can still give the answer away in eleven pairs of twelve, so each measure also gets a verdict.

- A pair **leans** higher or lower as its panel with more dots does. It doesn't lean if the measure is matched, a panel
  lacks it, or the numbers are equal. A lean is **strong** if the higher value is more than 10% above the lower.
- Two counts are **even** if they're equal, or one apart with neither zero.
- A measure is **balanced** if its higher and lower leans are even, and its strong ones are even too.

The `set` row says "balanced" or "UNBALANCED" wherever there's no flag. The report has a line for every measure:

    UNBALANCED total outline: higher in 2 (1 strong), lower in 2 (0 strong)

**`b`** moves and resizes dots in any pair whose numbers differ, until all five measures are balanced. It resizes a
panel's dots by one factor, to within 0.02, and shrinks none below a radius of 1.00. It keeps your lock, the matches that
you asked for and have, and every measure that's already balanced. Where it must choose among the others, an earlier
measure outranks all the later ones, and it says NOT REACHED with the names of those that are left. If it can't balance
one more, no dot changes. Otherwise one `u` takes all of it back. It usually takes under a second, and gives up after
about ten.

With no lock or matches, `b` should balance 2 to 48 newly scattered pairs of 2 to 32 dots a panel, where one number is at
most four times the other and at least two pairs have numbers that differ. Elsewhere it may miss a balance that exists.
It's likeliest to miss band area, in a lone pair or under a lock on spacing, when a panel has four dots or fewer.

**Matching total area in many pairs keeps dot size unbalanced.** If 16 dots cover the same area as 8, they're half the
size, so each such pair leans strongly lower in dot size. Only a pair whose more numerous dots are the larger ones can
offset that, and it leans higher in total area. That in turn takes a pair that's lower in total area, and so lower in
dot size again. With more than two such matches, the counts can't be even in both, and `b` prefers total area.
Total outline is caught in the same way. To balance all five, press `b` without matching total area first.

## Centring

A picture that sits off to one side draws the eye. **`c`** slides all of the current panel's dots by the same amount, so
that the average of their centres is at 50, 50, to the nearest hundredth. Each dot counts once, whatever its size. No
measure changes, so neither does any match, flag or verdict, and one `u` takes it back.

If the slide would push a dot off the panel, or within 0.5 of its edge, `c` says "No room" and no dot moves. That's
common after matching spacing or band area, which can spread the dots to the edges. Carry the dot that's furthest from
the others toward them, press `c` again, and check that the match still holds.

New pairs aren't centred, and `m` and `b` can move a picture off centre, so centre last.

## Your files

**Each edit is saved in `set.json`** within a second, and before `m` or `b` starts. If you suspend the program with Ctrl-Z,
an edit that isn't saved yet waits until it resumes. If a save fails, the screen says NOT SAVED, and if it still fails at
the end, the whole set is printed for you to keep. Only one copy of the program can have a folder open.

**`e` replaces any files named `coordinates.csv` and `report.txt`** in the folder, without asking, whoever wrote them.
An export that fails says so, and leaves either no report or the last export whole.

An export is **out of date** if the folder has either of those files, and they aren't both what `e` would write now. The
screen then says EXPORT OUT OF DATE, and so does a line that's printed after it closes. That follows every edit and
undo. If something else changes those two files, the screen only notices when you next open the set.

**If something else changes `set.json` while it's open,** as a shared drive might, the program notices at its next save,
or when it ends. A missing file is written again. A changed one is first kept, byte for byte, as `set.outside-1.json` or
the next unused number, and then the open set is saved. A warning names the copy, and so does a line that's printed
after the screen closes. To open a copy, put it in another folder as `set.json`.

If the copy can't be kept, `set.json` is left alone and the screen says NOT SAVED. A change that's made during the save
itself can be missed, and lost.

## What the lock holds

- **The 0.1% is for each press of `m` or `b`, and can add up.** The lock doesn't remember the value at which you set it.
  Over 100 presses of `m` it usually moves by under 0.2%, but in trials it has moved by 1.2% with four dots, and by 2%
  with two. The rule alone would allow about 10%.
- **A locked measure that's matched stays matched,** however often you press `m` or `b`. So match it first.
  If you then adjust only one panel with `m`, it stays within 1% of the other's value, which doesn't move. If you adjust
  both, the two can drift together.
- Matching the locked measure itself moves it as far as that takes. Edits by hand and undo ignore the lock.

## What you can rely on

**These are proved,** so they hold for every set, unless the program crashes:
- Total area, total outline, dot size and spacing follow their formulas, apart from rounding, for the dots as they are now.
- The words "matched", "NOT REACHED", "FLAG", "balanced" and "UNBALANCED" are chosen by the definitions above.
- The messages of `m`, `b` and `c` begin with "Matched", "Balanced" or "Centred" exactly when that's true.
- `m` keeps the number of dots, the other panel and the other pairs, and never widens the difference in its measure.
- `c` keeps the dots' sizes and their distances apart, and changes no measure.
- The coordinates have one exact row for each dot. The report has every flag, missed match and verdict, and no false one.
- A saved set reads back as the same set. If a save finds something that it doesn't expect in `set.json`, it keeps a
  copy before writing over it. If the last save fails, the whole set is printed.

**These are checked on every change,** by checks that are proved to be right and always to run:
- No two dots touch, and none is off its panel.
- One press of `b`, or of `m` for another measure, moves the locked measure by 0.1% at most, and never costs it a match.
- `b` changes the set only if that balances one more measure and unbalances none. It keeps every panel's number of dots
  and the matches that you asked for, and resizes dots only as "Balance" says.

**These are only tested:**
- Band area is the true area of the band, and rounding shifts no match or flag by more than about 0.02%.
- The counts, values and percentages that are written on the screen and in the report are right.
- The screen draws the right dots, and each word appears in its right place there and in the report.
- Each key that you type does its job. That includes editing by hand, adding and deleting pairs, undo, and `c` centring
  a picture whenever there's room.
- `m` finds a match for the usual numbers of dots, from 2 to 32. It may miss a match that exists.
- `b` finds a balance in the range that "Balance" gives, prefers the earlier measures, names those that are left and
  stops in time.
- The rest of "Your files" holds, such as saving on time, knowing what to expect in `set.json`, showing the warnings and
  surviving a failing disk or a power cut.

The figures for how far a lock drifts come from trials, and only one layout is tested. For the exact wording of all that's
proved, run `stet prove --list-claims`.
