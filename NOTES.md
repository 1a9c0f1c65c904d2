# Notes

## Open questions
- Should a note be refused if it ends in a line break? Rule 17 has a gap where ditto marks stand for the words `segment` and `position` themselves. After a line that ends in a ditto mark, `",,2200,"` and then `",C,18,-64.96` are read as more notes. Neither line begins as a record does, and other notes of several lines have to pass, so such a file is accepted.
- Is it worth `may read anything` in package.stet to close a gap in rule 19? If `-o` names a folder by mistake, the limits won't follow a link out of that folder. So with an input that's such a link, or with `-o /dev`, the tool can't see that standard error is an input, and the refusal is added to it. The limits have been kept.

## Rules that must always hold
1. The new cable length is the old length, minus what was removed, plus what was inserted, in whole meters.
2. Positions outside the repair never move, on the chart or along the cable from their own shore.
3. A fault is located by cable length, including slack, and never by route distance.
4. A fault is in the same place whichever shore it was measured from.
5. No list is accepted or written unless its positions and segments alternate, its names are unique, removed ones included, and each segment has enough cable for its route and a route distance that agrees with the chart.
6. A repair is never applied twice, however many later repairs have cut into it, and however its positions have been renamed.
7. The old list is never overwritten or added to, and the revised one is never left half written.
8. A repair's first joint is START meters of cable from the cut's shore, its segments go in whole and in order, and the positions in the cut are gone.
9. A repair is refused only if its file has a mistake, its cut is off the cable, it reuses a name, even a removed one, or the old cable can't reach a joint.
10. A file that states its length is accepted only if its cable adds up to exactly that.
11. Every revised list states its true length, passes `check`, and reads back the same, removed names included.
12. If there's one fault and every reading is within its error, one stretch is printed, and it holds the fault. It never holds a point that a reading rules out.
13. The order of the readings never changes what's printed on standard output.
14. A stretch's `cable` lines add up to exactly its length.
15. Renaming moves nothing. The totals are the same, and every fault is located where it was.
16. After a rename, every command knows the position by its new name.
17. Ditto marks never hide a position or a segment in a file that's accepted.
18. A file that states its length, and is then cut short at any byte, never gives a position other coordinates.
19. Once its command line is understood, no command adds anything to an input.

## Other rules
- The files are CSV.
- Slack has no upper limit, nor has a joint's distance from the cut, since a real bight can be any shape. The cable only has to be long enough.
- A segment may have no slack.
- A repair that adds no cable is applied, with a warning. One that adds cable but leaves less slack gets none.
- A position exactly at either end of a cut is removed, and the joint takes its place. A shore is never removed: a cut that reaches one leaves a segment of 0 m between it and the joint.
- A cut may start and end at the same distance, for a clean break.
- What's left of a cut segment keeps its notes, and its route distance is charted again to the joint.
- If cable falls short of a charted distance by no more than 1% plus 20 m, it's taken to lie straight, and its route distance is set to its length.
- A fault's estimate spreads a segment's slack evenly along the great circle between its ends. It's printed to six decimal places.
- Names are compared without regard to case or to spaces around them, and can't have control characters.
- A removed name is written without spaces of any kind around it, such as no-break ones. If a position repeats it, the mistake is reported on the position's line.
- A repair that uses a removed name is refused for that, even if its cut is also off the cable or another of its names is in use.
- A quoted note may have several lines. In looking for one that begins as a record does, a CR by itself ends a line too, and spaces of any kind are ignored.
- A file ends in a longitude even if that is quoted, empty or followed by spaces.
- A decimal comma is reported in place of any other mistake in the longitude. The number after it may have spaces of any kind around it.
- A segment is at most 1,000,000,000 m long.
- A list's mistakes are reported in stages: whether it ends in a longitude, then the order of its records, then their cells, then each segment's lengths, and last the stated `length`. A stage runs only if those before it found nothing, but a note that swallows records is reported with their order too.
- The revised list keeps each position's cells as they were written, but for the name that `rename` changes. It has LF line endings, no blank lines, and every route distance filled in.
- An input that can't be looked up is taken not to be standard error, and is reported as unreadable.
- A mistaken reading is reported once, for the first thing that's wrong with it. A file with no readings is refused.
- A message says that a removed name "was removed from the list, or renamed", since a list doesn't say which. That's so whether it's a reading's FROM or its TOWARD.
- EXCESS is digits and at most one point, straight before the `%`. So `.7%` is read, but `+1%`, `1 %` and `0.700%` aren't.
- The two readings that are said to disagree are the one whose stretch ends first, in list order, and the one whose stretch starts last. If readings disagree toward both shores, only those toward the last shore are reported.
- `search` trims a note of spaces of any kind. Each control character that's left becomes one space, so CR LF becomes two. Marks that change the direction of text count as control characters, as they do in names.
- `rename` trims NEW of spaces of any kind, such as no-break ones, tabs and line endings, before it looks for control characters.
- If OLD and NEW are both wrong, `rename` reports OLD.
