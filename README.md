# splicer

The splicer is a command that keeps an undersea cable's records right when the cable is repaired. Those records are a *route position list*, which gives positions on the seabed and the segments of cable between them. The splicer checks a list, works out where a fault is, and writes the revised list once a ship has cut out the damage and laid new cable. It can also rename a position.

- A *shore* is one of the cable's two ends, where it lands. The shores are the list's first and last positions, and distances are measured from them.
- A *joint* is a place where two pieces of cable are joined. A repair has one at each end of its new cable.
- *Slack* is the extra cable that's laid so that it can follow the seabed. It makes the *cable length* greater than the *route distance*, which is measured over the chart, and a repair usually adds more. A test from the shore measures along the cable, so a fault is always located by cable length.

All lengths are in whole meters.

## From a fault to its repair

Build the program with `stet build`, which writes tmp/main. Then run these commands from the top of the project.

First, check the list. This prints its totals, or else its mistakes with their line numbers. The other commands check the list too.

    $ tmp/main check examples/cable.csv
    St Thomas to St Croix: 6 positions
    route distance: 68872 m
    cable length: 71110 m
    slack: 2238 m (3.25%)

Suppose that a test finds a fault 32,280 m along the cable from St Thomas. `locate` estimates where that is.

    $ tmp/main locate examples/cable.csv 32280 --from "St Thomas"
    estimated position: 18.065001, -64.934990
    between: AC2 (13340 m of cable away) and J1 (13340 m)
    cable length: 32280 m from St Thomas, 38830 m from St Croix
    route distance: 31610 m from St Thomas

Real readings have errors, and may come from both shores. `search` turns a file of them into a stretch of cable for the ship to search.

    $ tmp/main search examples/cable.csv examples/readings.csv
    fault 1 of 1: 32180 m to 32380 m of cable from St Thomas, 38730 m to 38930 m from St Croix
    route distance: 31514 m to 31706 m from St Thomas
    middle: 18.065001, -64.934990
    start: 18.065863, -64.935103
    cable: 200 m (lightweight)
    end: 18.064139, -64.934878

The ship cuts out 1,000 m around the fault, and lays 4,600 m of new cable between two joints, RJ1 and RJ2. That's recorded in examples/repair.csv. `splice` applies it, and says on standard error what changed. It saves the revised list, or prints it if there's no `-o`, and leaves the old one as it was.

    $ tmp/main splice examples/cable.csv examples/repair.csv -o tmp/revised.csv
    cable length: 71110 m - 1000 m removed + 4600 m inserted = 74710 m
    route distance: was 68872 m, now 71854 m
    positions removed: none
    positions inserted: RJ1, RB1, RJ2

The revised list is the one to use from now on.

    $ tmp/main check tmp/revised.csv
    St Thomas to St Croix: 9 positions
    route distance: 71854 m
    cable length: 74710 m
    slack: 2856 m (3.97%)

## What's proved, and what's only tested

`stet prove` shows that these hold for every input, in any run that finishes. It doesn't rule out a panic or running out of memory.

- **Repairs.** A repair is accepted exactly when its cut is on the cable, its names are new and the old cable reaches its joints. It goes in whole, where the cut says, and the new cable length is the old one, minus what was removed, plus what was inserted. Positions outside the cut don't move. The same repair is refused from then on, whatever is repaired or renamed later.
- **Faults.** A fault is located in the segment, and at the point, that's exactly its length of cable from the shore. Both shores give the same estimate.
- **Readings.** If there's one fault and every reading is within its error, one stretch is found. It holds the fault, and no point that a reading rules out. The order of the readings doesn't change the stretches.
- **Renaming.** A rename changes one position's name, and moves nothing.
- **Lists.** A list's records are accepted exactly when they follow the format, and are read as just what they say. Every revised list states its true length, passes `check` and reads back the same. After a rename, the rule about notes of several lines is checked again on every call.
- **Inputs.** Nothing is saved but the result of an accepted repair or rename. No command writes its output to a file until it has found that the file isn't an input. It tries the same comparison for standard error, and goes on if that can't be made.

The proofs take some jobs as given, and those are only tested. They are working out distances and coordinates on the earth, telling which names are the same, telling what a cell means, skipping a byte-order mark and blank rows, and spotting ditto marks, commas in numbers and a file that's cut short.

The printed reports, the messages and the exit codes are only tested too. So are the rules that a well-formed repair file is accepted, that the commands pass on the right files and numbers, that a link or a redirection to an input counts as that input, and that a crash never leaves a list half saved. `stet test --scripts` runs the tests, some of which compare the program with slow, plain models.

## The files

Lists, repairs and readings are all CSV files in UTF-8. A byte-order mark and blank rows are ignored, so a spreadsheet's export can be used as it is.

### A list

A list has a record for each position and each segment, in turn. Its first and last positions are the shores.

    length,71110
    position,St Thomas,18.3420,-64.9780,beach manhole
    segment,5894,5920,double armor
    position,AC1,18.2900,-64.9900,alter course

- `length,METERS` is optional, and can only be the first record. The file is refused unless its segments' cable adds up to exactly that, which catches one that's cut short or mistyped. Every revised list begins with its new length.
- `removed,NAME` records come next, in a list only. Each names a position that a repair took out, or is a name that `rename` replaced, and can't repeat another name in the list. New ones go after the old ones, in list order. Leave them in, since they're what stops an old repair from going in again.
- `position,NAME,LATITUDE,LONGITUDE` has a unique name, and WGS 84 decimal degrees. South and west are negative.
- `segment,ROUTE,CABLE` needs at least as much cable as route. ROUTE has to be within 1% plus 20 m of the distance between the segment's ends. Leave it empty to have it worked out.
- Any further cells on a position or a segment, such as a depth or a cable type, are notes, and are kept. On other records they have to be blank.
- A `"` is a CSV quote, so it can't be used as a ditto mark: all that's between two of them is one cell. So a quoted note may have several lines, but it's refused if a later one begins with `position` or `segment` and then a comma, in any case and with any spaces around the word. That includes prose such as "Position, depth unconfirmed".
- Numbers have no commas. A segment such as `segment,,2,300` is refused: it has no ROUTE, one or two digits of CABLE, and then exactly three digits. If the 300 really is a note, fill in ROUTE.
- Degrees take a decimal point. A position such as `position,A,18,34,-64,97` is refused: its longitude has no point, and the next cell is a number, which is digits with an optional sign and at most one point. If that number really is a note, write the longitude with a point.
- A list or a repair is refused if it ends in a position's longitude, with no comma or line ending after it, since it may have been cut short. If it's whole, end the line. Any other file may lack its last line ending.

### A repair

A repair is a `cut,SHORE,START,END` record, and then a short list of the joints and new cable. Its `length`, if it has one, comes straight after the cut, and is that of the new cable.

    cut,St Thomas,31800,32800
    length,4600
    position,RJ1,18.0692,-64.9355,initial joint
    segment,,2300,spare lightweight
    position,RB1,18.0670,-64.9170,crown of the bight
    segment,,2300,spare lightweight
    position,RJ2,18.0605,-64.9344,final joint

START and END are meters of the old cable from SHORE, and the positions are listed going away from that shore. Their names have to be new: neither in the list, nor removed from it. The first and last are the joints with the old cable, where the ship laid them down. A repair is refused if the old cable that's left can't reach them, within 1% plus 20 m.

### Readings

A file of readings has one or more `reading,FROM,TOWARD,METERS,ERROR,EXCESS` records, in any order.

    reading,St Thomas,St Croix,32506,150,0.7%
    reading,St Croix,St Thomas,39102,100,0.7%

- FROM is the position that the test was made from, and TOWARD is a shore other than FROM.
- METERS is what the test set read, give or take ERROR. Both are whole meters, up to 1,000,000,000, with no commas.
- EXCESS is how much longer the fiber is than the cable, from `0%` to `10%`, with two decimals at most. The `%` is required, and any further cells have to be blank.

A reading allows the cable from (METERS − ERROR) ÷ (1 + EXCESS), rounded down, to (METERS + ERROR) ÷ (1 + EXCESS), rounded up, beyond FROM. That's trimmed to what lies between FROM and TOWARD, and it's a mistake if nothing is left. Every mistaken record is reported, with its line.

Readings toward the same shore see the same fault, so `search` keeps the stretch that they all allow, or gives the lines of two that disagree. With readings toward both shores:
- If the two stretches share even one point, there's one fault, in the shared part.
- If they fall short of each other, there are two faults, one in each.
- If they've passed each other, they're refused, since the list may be missing a repair.

Readings that point away from each other, as from a ship at a joint between two faults, count as having passed each other. So they're refused too. Search each from a file of its own.

`search` prints the faults in list order, each as in the example above. The middle is halfway by cable, rounded toward the first shore. The places and route distances are those that `locate` gives from the first shore. Between `start` and `end` there's a `position` line for each position in the stretch, ends included, and a `cable` line for each segment's part of it, if that's a meter or more. Their notes are in parentheses, to tell the ship which spare to load.

## Renaming

`rename LIST OLD NEW` renames any position, a shore included. OLD is matched without regard to case. NEW is trimmed of spaces, and then used as it's typed, with any commas and quotes. It's refused if it's blank, has a control character, or is another position's name or a removed one. Put `--` before the names if one begins with `-`. The revised list is saved or printed as it is by `splice`, and a line such as `renamed: RJ1 to Joint 7` goes to standard error.

The old name is kept as a `removed` record, such as `removed,RJ1`, so that the repair which laid that joint can't go in again. No later repair or rename can use it, so to undo a rename, go back to the old list. A shore's old name isn't kept, nor is one that still matches, as after a change of case.

## Exit codes

| Code | What happened |
|-|-|
| 0 | The command did its job. |
| 1 | A list, a repair, the readings, a name, a shore or a distance was refused. |
| 2 | The command line was wrong, or a file couldn't be read. |
| 3 | The revised list couldn't be written, or the output would have gone into one of the inputs. |

If standard error is one of the input files, as after `2>> LIST`, a command exits with 3, and prints and saves nothing. A terminal or a pipe isn't such a file, and a wrong command line is still reported there.

## Limits

The splicer has these known limits. Most are mistakes that it can't catch.

- Two faults that are closer together than the readings' errors can show as one.
- A file with no `length` can be cut short unnoticed, or have a cable length that's typed too long. Even with one, it can pass if it has lost no cable, as when only segments of 0 m are missing.
- A last note can be cut short unnoticed, even with a `length`.
- A comma after a filled ROUTE can pass, as in `segment,0,2,300`, which is 2 m of cable. So can one after three digits, as in `segment,,120,500`. A `length` catches both.
- `> LIST` or `2> LIST` empties the list before the tool starts, and `-o` replaces any file but an input, even a newer list.
- Repairs out of order, a mistyped cut and joints that are listed backward all pass, if the old cable reaches the joints.
- A repair is known only by its names, so a copy of it with new names can go in again.
- A shore's old name can be given to another position, and two names can look alike.
- `check`, `locate` and `search` exit with 101 if they can't write their output.
- Ditto marks can still hide a segment and a position if they stand for the words `segment` and `position` themselves, on both lines.
- A message can still go into an input after `2>> LIST` if `-o` also names a folder, and that's /dev or has the link by which the list is named.
- Positions that were removed before lists had `removed` records aren't remembered. So a repair that had been cut out whole by then can go in again.
