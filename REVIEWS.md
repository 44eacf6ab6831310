# Reviews

## 2027-01-08, of 1c6590b

**No bug found.**

### What I tried
- **In the built program, at 80 by 24:** README.md's walk-through, keys typed over each dialog, odd numbers for a new
  pair, and 80 runs of 120 random keys, each undone back to the set that it began with.
- **Against models of my own:** band area and spacing on 3,000 panels, many of them in lines or grids or with shared
  tangents, and `c` on 600 panels. The report was the same after `c`, and the coordinates were the saved dots.
- **The searches, through a caller that isn't committed:** `b` balanced every one of about 18,000 sets in its promised
  range, half of them at its extremes. On 2,400 sets with matches or locks, a second `b` never gained more. None of
  166,000 calls of `m`, on up to 32 dots, took over 2 s.
- **Large sets:** `b` took 9.1 s at most, on up to 1,000 pairs or 1,700 dots a panel. `m` took 2.5 s on a ring of 170.
- **Files and endings:** a `set.json` that's empty, cut short, doubled, mistyped or a link out of the folder is refused.
  I also tried a second copy through a link, a folder renamed while open, a failing export, four signals, a closed
  terminal and Ctrl-Z.

### For the owner to decide
These all follow the rules as they're written, but could hurt. The worst is first.

1. **`b` can raise a flag that wasn't there.** In a new set, press `m`, add a pair of `8 16`, and press `b`. Dot size
   goes from UNBALANCED to "FLAG: lower", and total outline stays flagged. The `set` row shows that, but the message
   only says that they're "still unbalanced". It happened to about 3 in 100 small sets with matches or locks. Should
   `b` avoid a new flag, or say that it made one?
2. **A change to `set.json` from outside is lost without a word.** With a set of one pair open, I replaced the file with
   one of five pairs, as a shared drive might, and pressed `c`. The five were overwritten. If the file is removed and I
   quit without an edit, the program ends normally and the set is gone. NOTES.md names this gap, but rule 7 says that
   work isn't lost without my being told. Should it look before it saves or quits?
3. **A lock drifts further than README.md's trials said.** Those gave 0.2% for 4 to 16 dots, and 0.75% for two. In about
   80 presses of `m` for other measures, a locked band area went from 422.23 to 427.36 with four dots (1.2%), and a
   locked spacing from 12.16 to 12.40 with two (2.0%). They're the worst of 4,400 runs, and neither measure was matched.
   Should a lock remember the value at which it was set?
4. **`m` against an empty panel spoils the picture.** With three dots on the left and none on the right, `m` for total
   area shrinks them all to 0.50, and for band area also pulls them into a clump. The message is only "NOT REACHED:
   total area. A panel has too few dots.", with no hint that dots changed. `u` does take it back. Should they stay put?
5. **An edit just before Ctrl-Z isn't saved while the program is suspended.** It was saved after `fg`, `kill` or closing
   the terminal, so it would take something like a power cut to lose it. Should suspending save first?
