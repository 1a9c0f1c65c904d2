# Reviews

## 2027-01-07, at 71550ac

One small bug was found. No answer was wrong, outside the known gaps that are listed below.

### What was tried
- 400 random cables, in the Caribbean, at the equator, in the Arctic and across 180°, against a separate model with Vincenty's distances and exact fractions. That was 2,000 repairs from either shore, 2,000 searches and 3,378 renames, with cuts at and beside positions, segments of 0 m, and old repairs tried again. They all agreed.
- The poles and antipodes, ditto marks in each cell, inch marks, a byte-order mark, CR and CR LF endings, decimal commas, odd numbers and excesses, and names with quotes, dashes, accents and invisible characters.
- Files that are cut short, doubled or swapped, commands piped into each other, output aimed at an input in several ways, a full disk, and a save that fails part way, which left the earlier file whole.
- 500,000 segments, with as many removed names, readings and new joints, and a million notes. No command took more than 3 s.

### Bugs
**1. Standard error is printed into the old list, which then fails `check`.** With `list.csv` a copy of examples/cable.csv:

    tmp/main splice list.csv examples/repair.csv -o new.csv 2>> list.csv
    tmp/main rename list.csv AC1 X >> list.csv 2>&1

- The right answer: each leaves the list as it was, and exits 3. NOTES.md says that the old list is never "added to" (rule 7), and that "no command prints into one of its inputs". Its only exception is `> LIST`.
- What it did: the first exits 0, and adds its four lines of changes to the list. The second exits 3, but adds the line `splicer: standard output is one of the inputs, which are never overwritten`. Every command refuses the list until those lines are deleted by hand. No record is lost.

### For the owner to decide
README.md or NOTES.md gives the rule behind each of these. Each was tried, and could hurt a user. The worst is first.

1. **A file that's cut short in its last line moves a joint, even with a `length`.** End the example repair at `position,RJ2,18.0605,-64.9`. It's applied with no warning, and a fault at RJ2 is placed 3.6 km too far east. Should a file have to end with a line ending, or with a closing record?
2. **Renaming a joint doesn't free its working name** (the open question in NOTES.md). Splice in RJ1 and RJ2, and rename them Joint 7 and Joint 8. The next ship's repair, 18 km away, also has an RJ1, and is refused with "RJ1 was removed from the list. Has this repair been applied?" Neither is so. `search` also says that RJ1 was removed, a rename can't be undone, and two names that were typed the wrong way round can't be swapped.
3. **A repair is known only by its names.** After `cut,St Thomas,50000,50200` with 900 m of new cable, the same file with RJ changed to RK goes in again, and adds 700 m that isn't there. Item 2 will teach people to change the names whenever they see that refusal. Should joints at the very coordinates of existing ones get a warning?
4. **`> LIST` destroys the list.** `rename list.csv AC1 X > list.csv` leaves 0 bytes, and says only "expected at least two positions and a segment". The shell does that, so the tool can't stop it, but a rename invites it. README.md doesn't warn of it.
5. **A shore's old name can go to another position.** Rename St Croix to Frederiksted, and then AC3 to St Croix. The example's reading from St Croix is now measured from AC3, and its stretch is 5,700 m off, with no warning.
6. **`length` is optional.** Without it, the example repair cut short after RB1 inserts 2,300 m and not 4,600 m, and `segment,0,2,300` is 2 m of cable.
7. **Two close faults can show as one, in a stretch that holds neither.** Faults at 30,000 m and 30,250 m, each read exactly from its own shore with an error of 150 m, give one stretch, from 30,100 m to 30,150 m.

### Noticed, but not counted as bugs
- `check` and `search` exit 101 if standard output is a full disk, with a plain message. `rename` exits 3.
- A name can be invisible (U+00AD or U+3164), or look just like another (`AC2` with U+200B after it).

## 2027-01-07, a second review, at 2e0db00

This one looked where the first didn't, and found one bug. The code hasn't changed, so the bug and the gaps above still stand.

### What was tried
- Ditto marks in several cells of neighboring lines at once, which found the bug.
- Every Unicode character as a name, around a name and in a note. Each accepted name could be cut out and remembered, each note came back unchanged, and `search` printed no control character from one. A name with 400,000 accents, and notes of 10 MB, took under a second.
- 20,000 randomly damaged copies of the example files. Nothing panicked, and every revised list passed `check`.
- 1,500 repairs with their joints just where `locate` put the cut's ends. Also joints that are listed backward, repairs in the wrong order, and a mistyped cut.
- Eight saves to one file at once, 138 runs that were killed part way, and a list that's replaced during a run. The saved list was always whole.
- Named pipes, dangling and looping links, odd paths, closed standard streams, names that look like options, odd spellings of a distance or a coordinate, UTF-16 and semicolons.

### Bugs
**1. Ditto marks can still hide a position and a segment, and their cable is lost with no warning.** It's unlikely, since it takes ditto marks for both a latitude and a cable length, in a file with no `length`. Here RB2 has RB1's latitude, and there are three segments of 2,300 m. Save this as ditto.csv, and run `tmp/main splice examples/cable.csv ditto.csv -o new.csv`:

    cut,St Thomas,31800,32800
    position,RJ1,18.0692,-64.9355,initial joint
    segment,,2300,spare
    position,RB1,18.0670,-64.9170,bight
    segment,,2300,"
    position,RB2,",-64.9160,"
    segment,,",spare
    position,RJ2,18.0605,-64.9344,final

- The right answer: it's refused, with exit 1, as other ditto marks are. README.md says that records are accepted only if "no quoted note has swallowed a record below it, as happens with ditto marks", and this isn't under "What can still get through". NOTES.md's rule is narrower ("a number in its third" cell), and the program does keep that one.
- What it did: it exits 0, leaves out RB2, and inserts 4,600 m and not 6,900 m. new.csv states a length of 74,710 m and not 77,010 m. It passes `check`, and still shows the two lost lines as if they were records. A fault 50,000 m from St Thomas is placed 2.2 km from where it is with the dittos typed out.
- A list has the same fault. `check` accepts this as "A to B: 2 positions", with 2,200 m of cable, so B has become a shore:

      position,A,18,-65,sand
      segment,,2200,armor
      position,B,18,-64.98,"
      segment,,","
      position,C,",-64.96,beach

### For the owner to decide
These follow the rules in README.md and NOTES.md, but could hurt a user. Each exits 0, with no warning.

1. **`-o` can replace a newer list with an older one.** Run `splice cable.csv repair.csv -o new.csv`, and then `rename cable.csv AC1 X -o new.csv`. The repair is gone from new.csv, which is 71,110 m again. Should `-o` refuse a file that exists?
2. **Repairs can go in out of order.** One adds 300 m at `cut,St Thomas,20000,20200`, and a later one is measured after it, at `cut,St Thomas,56300,56500`. Applied the other way round, they give the same totals, but the later joints are 300 m too far along the cable, and a fault at the first of them is placed 280 m off. Should a repair be able to state the length of the list that it was measured on?
3. **A short cut's joints can be listed backward.** With `cut,St Thomas,31800,32300`, and joints at 18.069139, -64.935530 and 18.064828, -64.934968, either order is accepted. The wrong one moves a fault at 31,800 m by 480 m. The example repair, whose cut is 1,000 m, is refused if it's backward.
4. **A cut can be mistyped by hundreds of meters.** The example repair is accepted with `32400,33400` for `31800,32800`. That leaves 12,220 m of cable from RJ2 to J1, which are 12,325 m apart, and the route distance is written as 12,220 m. Should there be a warning when what's left of a segment has far more or less slack than the whole had? That could catch items 2 and 3 too.

### Noticed, but not counted as bugs
- `splice LIST REPAIR | rename /dev/stdin RJ1 J7 -o LIST` replaces the old list. The second command can't know where its input came from.
- A note with a second line such as `Position, as laid, 1998` is refused as a swallowed record, as NOTES.md says.
- On a long segment that runs north and south, a fault's estimate is slightly off the true one on WGS 84. At the middle, that's 2 m in 111 km, 12 m in 332 km, and 58 m in 775 km.
- 17 of the 1,500 repairs at located points were refused. All were on segments whose cable was already short of the chart by the whole tolerance.
