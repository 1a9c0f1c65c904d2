# Notes

## Open questions
- **May a repair leave the cable no longer than it was?** SPEC.md says that every repair adds slack, but cutting out an old repair's loop could shorten the cable. Such a repair is applied, with a warning.
- **May a segment have no slack?** SPEC.md says that cable length exceeds route distance. Equal lengths are accepted, as on a stretch over land. Less cable than route is refused.
- **What do the operator's files look like?** SPEC.md gives no format, so the lists and repairs are CSV, with coordinates in decimal degrees.

## Rules that must always hold
1. The new cable length is the old length, minus what was removed, plus what was inserted, in whole meters.
2. Positions outside the repair never move, on the chart or along the cable from their own shore.
3. A fault is located by cable length, including slack, and never by route distance.
4. A fault is in the same place whichever shore it was measured from.
5. No list is accepted or written unless its positions and segments alternate, and each segment has enough cable for its route.
6. A repair is never applied twice.
7. The old list is never overwritten, and the revised one is never left half written.
