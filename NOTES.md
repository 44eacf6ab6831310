# Notes

## Open questions about the spec
- **What does a lock hold?** "She locks one measure and asks the program to adjust toward a match" may mean
  "keep this one while you match another", or "match this one". Both work. The lock keeps its measure while
  another is matched. If the locked measure is itself the one to match, the other panel keeps its value and the
  current panel is brought to it.
- **How close is a match?** The spec doesn't say. Here the higher value is at most 1% above the lower.
- **Does a tiny difference "pick out" the larger number?** Here it does, since a missed flag costs more than a
  needless one. A measure that leans the same way in every pair is flagged even if some of those pairs are
  matched, and the report says how many are.
- **Is the size of one dot a measure?** The spec lists four measures, but also asks that size doesn't give the
  answer away. Matching total area in every pair makes the more numerous dots the smaller ones every time, so
  average dot size is a fifth measure here.

## Rules that must always hold
1. Adjusting never adds or removes a dot.
2. No two dots touch, and no dot is off its panel, whether I placed them, the program did or a file did.
3. A match is only called a match if it is one. One that I asked for and didn't get is shown as not reached.
4. A measure that picks out the larger number in every pair is flagged, whether by being higher or lower.
5. Adjusting keeps the measure that I locked, and leaves the other panel alone.
6. The exported coordinates are the dots that I saw, and the report beside them is about those dots.
7. My work isn't lost without my being told, and a file that can't be read is never overwritten.
