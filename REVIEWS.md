# Reviews

## 2027-01-08, of 1c6590b

**No bug found.**

### What I tried
- **In the built program, at 80 by 24:** README.md's walk-through, keys typed over each dialog, odd numbers for a new
  pair, and 80 runs of 120 random keys, each undone back to the set that it began with.
- **Against models of my own:** band area and spacing on 3,000 panels, many of them in lines or grids or with shared
  tangents, and `c` on 600 panels. The report was the same after `c`, and the coordinates were the saved dots.
- **The searches, through a caller that isn't committed:** `b` balanced every one of about 18,000 sets in its promised
  range, half of them at its extremes. On 2,400 sets with matches or locks, a second `b` never gained more. None of
  166,000 calls of `m`, on up to 32 dots, took over 2 s.
- **Large sets:** `b` took 9.1 s at most, on up to 1,000 pairs or 1,700 dots a panel. `m` took 2.5 s on a ring of 170.
- **Files and endings:** a `set.json` that's empty, cut short, doubled, mistyped or a link out of the folder is refused.
  I also tried a second copy through a link, a folder renamed while open, a failing export, four signals, a closed
  terminal and Ctrl-Z.

### For the owner to decide
These all follow the rules as they're written, but could hurt. The worst is first.

1. **`b` can raise a flag that wasn't there.** In a new set, press `m`, add a pair of `8 16`, and press `b`. Dot size
   goes from UNBALANCED to "FLAG: lower", and total outline stays flagged. The `set` row shows that, but the message
   only says that they're "still unbalanced". It happened to about 3 in 100 small sets with matches or locks. Should
   `b` avoid a new flag, or say that it made one?
2. **A change to `set.json` from outside is lost without a word.** With a set of one pair open, I replaced the file with
   one of five pairs, as a shared drive might, and pressed `c`. The five were overwritten. If the file is removed and I
   quit without an edit, the program ends normally and the set is gone. NOTES.md names this gap, but rule 7 says that
   work isn't lost without my being told. Should it look before it saves or quits?
3. **A lock drifts further than README.md's trials said.** Those gave 0.2% for 4 to 16 dots, and 0.75% for two. In about
   80 presses of `m` for other measures, a locked band area went from 422.23 to 427.36 with four dots (1.2%), and a
   locked spacing from 12.16 to 12.40 with two (2.0%). They're the worst of 4,400 runs, and neither measure was matched.
   Should a lock remember the value at which it was set?
4. **`m` against an empty panel spoils the picture.** With three dots on the left and none on the right, `m` for total
   area shrinks them all to 0.50, and for band area also pulls them into a clump. The message is only "NOT REACHED:
   total area. A panel has too few dots.", with no hint that dots changed. `u` does take it back. Should they stay put?
5. **An edit just before Ctrl-Z isn't saved while the program is suspended.** It was saved after `fg`, `kill` or closing
   the terminal, so it would take something like a power cut to lose it. Should suspending save first?

## 2027-01-08, of 5cb034c

A second review, which looked where the first didn't. **One small bug found.**

### The bug
**Values that are exactly double are reported as 100.1% apart.**
- **Input:** open a new set, and press `e`. It has 8 dots against 16, all of radius 3.00.
- **Right answer:** total outline is 100.0% apart, as total area is, since there are twice as many of the same dot. The
  four-place values give 100.00007%, and those that are printed give 99.99%. A comment in the code says that percentages
  round up, but nothing that a user reads does.
- **What it did:** the screen says 100.1%, and report.txt has `total outline  150.80  301.59  100.1%`. New pairs of other
  usual numbers do the same: total area is 100.1% for `4 8` and `16 32`, and total outline is 50.1% for `8 12`.

### What I tried
- **`m` on pictures like hand-made ones,** through a caller that isn't committed: 80,000 calls on lines, grids, rings and
  corners of 1 to 16 dots, many of very mixed sizes, under every lock. None panicked or took over 0.2 s. Of 5,915 matches
  that resizing in place should reach, it missed one, which no radius in whole hundredths meets.
- **`b` outside its promise:** 288 sets with such pictures, or with panels of one dot. On 300 small sets, most with matches,
  its choice among total area, total outline and dot size was always the best that my exhaustive model found.
- **The screen:** each of 3,431 dots is drawn in its place, at two window sizes. I also tried resizing from 1 by 1 to
  500 by 200 under each dialog, pasting, keys with modifiers, hundreds of arrows typed during a slow `b`, Ctrl-C just
  after an edit, pipes in place of the terminal, and scrolling the report on 1,001 pairs.
- **Files:** another program's `set.json`, or one with extra or repeated fields, is refused and left alone. I also tried
  odd folder names, one study inside another, and saves that fail, recover and fail again.

### For the owner to decide
The worst is first.

1. **`c` often refuses after `m`.** This bears on the open question in NOTES.md, whose "one in 60" is only for new
   panels. In a new set, press `Tab` `3` `m` `c`. It said "No room" in 26 of 40 tries. In larger trials of 8 and 16, about
   two panels in three were refused after spacing was matched from the right, and two in five after band area was matched
   from the left. They stayed as much as 23 units off centre. README.md says to centre last, and its way round "No room"
   is to carry a dot, which can spoil the match. Should `m` leave room to centre, or `c` slide as far as it can?
2. **Two ways of pressing Left change the set.**
   - If the arrow's three bytes arrive with a gap of 60 ms, as they might over a poor remote connection, the last is
     read as `D`, and a pair is deleted. The next arrow clears the message, and after `q` the pair is gone for good. With
     three pairs, I sent `Esc`, paused, and sent `[D`. That deleted pair 3, though I'd been looking at pair 1. I only saw
     this with a gap that I made. Should `D` ask first?
   - Alt-b, which Mac terminals commonly send for Option-Left, is read as `b`, and balances the whole set. It says so,
     and `u` takes it back. Should keys with Alt be ignored?
3. **A lean of exactly 10% can count as strong, and turn a verdict.** In a new set, press `Tab` and `<` four times, and
   add a pair of `10 11`. The report says "balanced total area: higher in 1 (1 strong), lower in 1 (1 strong)". Eleven
   equal dots cover exactly 10% more than ten, so on true areas that lean isn't strong, and the measure is UNBALANCED. The
   same pair's total outline isn't counted as strong. README.md does say that balance goes by values rounded to four
   places. Should this edge be exact?
4. **Nothing says that an export is out of date.** In a new set, add `8 16`, and press `e` `b` `q`. The last message is
   "Balanced", but `coordinates.csv` still has the unbalanced dots, as NOTES.md allows. Should the screen or `q` say so?
5. **`e` overwrites files that it didn't write.** I ran the program on `.`, in a folder with a `report.txt` and a
   `coordinates.csv` of my own and no set. One `e` replaced both without a warning. Should it ask?
6. **`b` can say "Balanced on all five measures" and leave a flag,** with no lock or match asked for. In a new set, add
   `1 2` and press `b`. Spacing showed "FLAG: slight" in all 12 tries. Should the message mention it?
