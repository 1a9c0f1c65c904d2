# Reviews

## 2027-01-07, at 71550ac

One small bug was found. No answer was wrong, outside the known gaps that are listed below.

### What was tried
- 400 random cables, in the Caribbean, at the equator, in the Arctic and across 180°, against a separate model with Vincenty's distances and exact fractions. That was 2,000 repairs from either shore, 2,000 searches and 3,378 renames, with cuts at and beside positions, segments of 0 m, and old repairs tried again. They all agreed.
- The poles and antipodes, ditto marks in each cell, inch marks, a byte-order mark, CR and CR LF endings, decimal commas, odd numbers and excesses, and names with quotes, dashes, accents and invisible characters.
- Files that are cut short, doubled or swapped, commands piped into each other, output aimed at an input in several ways, a full disk, and a save that fails part way, which left the earlier file whole.
- 500,000 segments, with as many removed names, readings and new joints, and a million notes. No command took more than 3 s.

### Bugs
**1. Standard error is printed into the old list, which then fails `check`.** With `list.csv` a copy of examples/cable.csv:

    tmp/main splice list.csv examples/repair.csv -o new.csv 2>> list.csv
    tmp/main rename list.csv AC1 X >> list.csv 2>&1

- The right answer: each leaves the list as it was, and exits 3. NOTES.md says that the old list is never "added to" (rule 7), and that "no command prints into one of its inputs". Its only exception is `> LIST`.
- What it did: the first exits 0, and adds its four lines of changes to the list. The second exits 3, but adds the line `splicer: standard output is one of the inputs, which are never overwritten`. Every command refuses the list until those lines are deleted by hand. No record is lost.

### For the owner to decide
README.md or NOTES.md gives the rule behind each of these. Each was tried, and could hurt a user. The worst is first.

1. **A file that's cut short in its last line moves a joint, even with a `length`.** End the example repair at `position,RJ2,18.0605,-64.9`. It's applied with no warning, and a fault at RJ2 is placed 3.6 km too far east. Should a file have to end with a line ending, or with a closing record?
2. **Renaming a joint doesn't free its working name** (the open question in NOTES.md). Splice in RJ1 and RJ2, and rename them Joint 7 and Joint 8. The next ship's repair, 18 km away, also has an RJ1, and is refused with "RJ1 was removed from the list. Has this repair been applied?" Neither is so. `search` also says that RJ1 was removed, a rename can't be undone, and two names that were typed the wrong way round can't be swapped.
3. **A repair is known only by its names.** After `cut,St Thomas,50000,50200` with 900 m of new cable, the same file with RJ changed to RK goes in again, and adds 700 m that isn't there. Item 2 will teach people to change the names whenever they see that refusal. Should joints at the very coordinates of existing ones get a warning?
4. **`> LIST` destroys the list.** `rename list.csv AC1 X > list.csv` leaves 0 bytes, and says only "expected at least two positions and a segment". The shell does that, so the tool can't stop it, but a rename invites it. README.md doesn't warn of it.
5. **A shore's old name can go to another position.** Rename St Croix to Frederiksted, and then AC3 to St Croix. The example's reading from St Croix is now measured from AC3, and its stretch is 5,700 m off, with no warning.
6. **`length` is optional.** Without it, the example repair cut short after RB1 inserts 2,300 m and not 4,600 m, and `segment,0,2,300` is 2 m of cable.
7. **Two close faults can show as one, in a stretch that holds neither.** Faults at 30,000 m and 30,250 m, each read exactly from its own shore with an error of 150 m, give one stretch, from 30,100 m to 30,150 m.

### Noticed, but not counted as bugs
- `check` and `search` exit 101 if standard output is a full disk, with a plain message. `rename` exits 3.
- A name can be invisible (U+00AD or U+3164), or look just like another (`AC2` with U+200B after it).
