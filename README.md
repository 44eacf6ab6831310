# Dot Display Balancer

A full-screen terminal program for arranging pairs of dot pictures for infant number studies. You place and
resize dots, ask it to match one measure while another is locked, and export the coordinates with a report. It
flags any measure that would let a baby find the larger number without noticing number.

## Running it

    stet build
    tmp/main my-study

The folder `my-study` is made if it's new, and the set is saved there as you work. It wants a terminal of at
least 80 by 24 whose font has braille characters. A larger one gives sharper pictures.

A new set starts with 8 dots against 16, all one size. Try this:

1. Press `Tab` `l` `m`. That goes to the right panel, locks total area and matches it. The 16 dots shrink.
2. Press `4` `m`. Band area is matched too, while total area holds.
3. Press `5` `m`. Dot size can't match while total area does, so it says NOT REACHED. Press `u` to take that back.
4. Press `n`, type `16 8` and press `Enter` for a second pair. Dot size is equal in it, so that flag clears.
5. Press `e`, and then `q`. The folder now has `coordinates.csv` and `report.txt`.

| Keys | What they do |
|-|-|
| arrows, `Tab` | Move the cursor, and go to the other panel |
| `.` `,` | Go to the next dot, or the one before |
| `Space`, `x` | Place a dot, or remove it |
| `Enter` | Pick a dot up to move it with the arrows, or put it down |
| `+` `-`, `>` `<` | Resize one dot, or all of the panel's |
| `f` | Switch between coarse and fine steps |
| `1` to `5` | Pick a measure |
| `m` | Adjust the current panel until that measure matches the other panel's |
| `l` | Lock that measure, or unlock it |
| `n`, `D`, `]` `[` | Add a pair, delete one, and go to the next or the one before |
| `u` | Undo |
| `r`, `e` | Read the report, or export it with the coordinates |
| `?`, `q` | List the keys, or quit |

## The measures

A panel is 100 units square, so scale the coordinates to your display. They're the dots' centres, from the top
left corner.

| Measure | What it is |
|-|-|
| total area | The areas of all the dots, added up |
| total outline | Their circumferences, added up |
| spacing | The average gap from each dot to its nearest neighbour, edge to edge |
| band area | The area inside a band stretched around the dots' edges |
| dot size | The average area of one dot |

Two values **match** if the higher is at most 1% above the lower. A measure is **flagged** if the panel with more
dots is higher in it in every pair, or lower in every pair. A pair such as 8 and 16 can't match on all five, so mix pairs that
lean different ways until the `set` row has no flags.

## What the lock holds

- **The 0.1% is for each press of `m`, and can add up.** The lock doesn't remember the value at which you set it.
  With band area locked, 100 presses have moved it by 0.13% in all, and the rule alone would allow about 10%.
- **A locked measure that's matched stays matched,** however often you press `m`, on either panel. So match it first.
  If you then adjust only one panel, it stays within 1% of the other's value, which doesn't move. If you adjust
  both, the two can drift together.
- Matching the locked measure itself moves it as far as that takes. Edits by hand and undo ignore the lock.

## What you can rely on

**Proved,** for the values that the program measured:
- Adjusting never changes the number of dots, never changes the other panel, and never leaves the two values
  further apart.
- A measure's status is "matched" exactly when its values are within 1%. If a match was asked for and they aren't,
  its status is "not reached".
- A measure is flagged exactly when it picks out the larger number in every pair that has a larger number and has
  that measure in both panels, and there's at least one such pair.

**Checked each time,** with a proof that the check is right and that nothing gets around it:
- No two dots touch and none is off its panel, whether they were placed, adjusted or read from a file.
- In **one press** of `m` for another measure, a locked one moves by no more than 0.1% of what it was just before
  that press. If it was matched, it stays matched. See "What the lock holds" for more presses than one.

**Only tested:**
- The measures themselves, against hand-worked cases, and band area against a slow model too.
- That the search finds a match. It's tested on the usual numbers from 2 to 32, and may miss a match that exists.
- The keys, undo, and that the screen, the report and the coordinates show those dots, statuses and flags.
- Saving and exporting, including with a failing disk and with power cuts.
