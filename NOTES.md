# Notes

## Rules that must always hold
1. The new cable length is the old length, minus what was removed, plus what was inserted, in whole meters.
2. Positions outside the repair never move, on the chart or along the cable from their own shore.
3. A repair's first joint is START meters of cable from the cut's shore, its segments go in whole and in order, and the positions in the cut are gone.
4. A repair is refused only if its file has a mistake, its cut is off the cable, it reuses a name, even a removed one, or the old cable can't reach a joint.
5. A repair is never applied twice, however many later repairs have cut into it, and however its positions have been renamed.
6. A fault is located by cable length, including slack, and never by route distance. It's in the same place whichever shore it was measured from.
7. If there's one fault and every reading is within its error, one stretch is printed, and it holds the fault. It never holds a point that a reading rules out.
8. The order of the readings never changes what's printed on standard output.
9. A stretch's `cable` lines add up to exactly its length.
10. A rename changes only what a position is called: the totals are the same, every fault is located where it was, and every command knows the position by its new name.
11. A list is accepted only if its positions and segments alternate, its names are unique, removed ones included, and each segment has enough cable for its route and a route distance that agrees with the chart. Every revised list passes those checks, states its true length, and reads back the same, removed names included.
12. A file that states its length is accepted only if its cable adds up to exactly that. If it's cut short at any byte, it never gives a position other coordinates.
13. Ditto marks never hide a position or a segment in a file that's accepted, unless they stand for the words `segment` and `position` themselves (see the limits in README.md).
14. Once its command line is understood, no command overwrites an input or adds to one, and a revised list is never left half written. The one gap is a message after `2>> LIST`, if `-o` names a folder (see the limits in README.md).

## Other rules

### Lists
- A segment is at most 1,000,000,000 m long. Its slack has no limit of its own.
- If cable falls short of a charted distance by no more than 1% plus 20 m, it's taken to lie straight, and its route distance is set to its length.
- A note may end in a line break. In looking for a line of a note that begins as a record does, a CR by itself ends a line too, and spaces of any kind are ignored.
- A file ends in a longitude even if that is quoted, empty or followed by spaces.
- A decimal comma is reported in place of any other mistake in the longitude. The number after it may have spaces of any kind around it.
- A list's mistakes are reported in stages: whether it ends in a longitude, then the order of its records, then their cells, then each segment's lengths, and last the stated `length`. A stage runs only if those before it found nothing, but a note that swallows records is reported with their order too.
- A revised list keeps each position's cells as they were written, but for the name that `rename` changes. It has LF line endings, no blank lines, and every route distance filled in.
- An input that can't be looked up is taken not to be standard error, and is reported as unreadable.

### Names
- Names are compared without regard to case or to spaces around them, and can't have control characters.
- A removed name is written without spaces of any kind around it, such as no-break ones. If a position repeats it, the mistake is reported on the position's line.
- A message says that a removed name "was removed from the list, or renamed", since a list doesn't say which. That's so whether it's a reading's FROM or its TOWARD.
- `rename` trims NEW of spaces of any kind, such as no-break ones, tabs and line endings, before it looks for control characters.
- If OLD and NEW are both wrong, `rename` reports OLD.

### Repairs
- A cut may start and end at the same distance, for a clean break.
- A position exactly at either end of a cut is removed, and the joint takes its place. A shore is never removed: a cut that reaches one leaves a segment of 0 m between it and the joint.
- What's left of a cut segment keeps its notes, and its route distance is charted again to the joint.
- A joint may be any distance from the cut, if the cable reaches it, since a real bight can be any shape.
- A repair that adds no cable is applied, with a warning. Leaving less slack is no cause for one.
- A repair that uses a removed name is refused for that, even if its cut is also off the cable or another of its names is in use.

### Faults and readings
- A fault's estimate spreads a segment's slack evenly along the great circle between its ends. It's printed to six decimal places.
- A mistaken reading is reported once, for the first thing that's wrong with it.
- EXCESS is digits and at most one point, straight before the `%`. So `.7%` is read, but `+1%`, `1 %` and `0.700%` aren't.
- The two readings that are said to disagree are the one whose stretch ends first, in list order, and the one whose stretch starts last. If readings disagree toward both shores, only those toward the last shore are reported.
- `search` trims a note of spaces of any kind. Each control character that's left becomes one space, so CR LF becomes two. Marks that change the direction of text count as control characters, as they do in names.
