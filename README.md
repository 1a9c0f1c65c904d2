# splicer

Checks an undersea cable's route position list, locates faults on it, applies repairs to it, and renames its positions. It keeps *route distance*, over the chart, apart from *cable length*, which includes slack. All lengths are in whole meters.

Build it with `stet build`, which writes tmp/main, and then try it:

    tmp/main check examples/cable.csv
    tmp/main locate examples/cable.csv 32280 --from "St Thomas"
    tmp/main search examples/cable.csv examples/readings.csv
    tmp/main splice examples/cable.csv examples/repair.csv -o tmp/revised.csv
    tmp/main rename tmp/revised.csv RJ1 "Joint 7" -o tmp/renamed.csv

- `check` prints the list's totals, or its mistakes with their line numbers. The other commands check the list too.
- `locate` estimates where a fault is, from the length of cable between it and either shore.
- `search` turns test readings, with their errors, into a stretch of cable to search.
- `splice` saves the revised list, or prints it if there's no `-o`. It says what changed on standard error:

      cable length: 71110 m - 1000 m removed + 4600 m inserted = 74710 m
      route distance: was 68872 m, now 71854 m
      positions removed: none
      positions inserted: RJ1, RB1, RJ2

- `rename` gives a position a new name, and saves or prints the revised list in the same way. It says `renamed: RJ1 to Joint 7` on standard error.

It exits with 1 if a list, a repair, the readings, a name, a shore or a distance is refused, with 2 for a wrong command line or a file that can't be read, and with 3 if the revised list couldn't be written, or the output would go into one of the inputs. If standard error is one of the input files, as after `2>> LIST`, it exits with 3, and prints and saves nothing. A terminal or a pipe isn't such a file, and a wrong command line is still reported there.

## A list

A list is a CSV file of alternating records. Its first and last positions are the shores.

    length,71110
    position,St Thomas,18.3420,-64.9780,beach manhole
    segment,5894,5920,double armor
    position,AC1,18.2900,-64.9900,alter course

- `length,METERS` is optional, and can only be the first record. The file is refused unless its segments' cable adds up to exactly that, which catches one that's cut short or mistyped. Every revised list begins with its new length.
- `removed,NAME` records come next, in a list only. Each names a position that a repair took out, or is a name that `rename` replaced, and can't repeat another name in the list. New ones go after the old ones, in list order. Leave them in, since they're what stops an old repair from going in again.
- `position,NAME,LATITUDE,LONGITUDE` has a unique name, and WGS 84 decimal degrees. South and west are negative.
- `segment,ROUTE,CABLE` needs at least as much cable as route. ROUTE has to be within 1% plus 20 m of the distance between the segment's ends. Leave it empty to have it worked out.
- Any further cells on a position or a segment, such as a depth or a cable type, are notes, and are kept. On other records they have to be blank.
- A `"` is a CSV quote, so it can't be used as a ditto mark: all that's between two of them is one cell. So a quoted note may have several lines, but it's refused if a later one begins with `position` or `segment` and then a comma, in any case and with any spaces around the word. That includes prose such as "Position, depth unconfirmed".
- Numbers have no commas. A segment such as `segment,,2,300` is refused: it has no ROUTE, one or two digits of CABLE, and then exactly three digits. If the 300 really is a note, fill in ROUTE.
- Degrees take a decimal point. A position such as `position,A,18,34,-64,97` is refused: its longitude has no point, and the next cell is a number, which is digits with an optional sign and at most one point. If that number really is a note, write the longitude with a point.
- A list or a repair is refused if it ends in a position's longitude, with no comma or line ending after it, since it may have been cut short. If it's whole, end the line. Any other file may lack its last line ending.

## A repair

A repair is a `cut,SHORE,START,END` record, and then a short list of the joints and new cable. Its `length`, if it has one, comes straight after the cut, and is that of the new cable.

    cut,St Thomas,31800,32800
    length,4600
    position,RJ1,18.0692,-64.9355,initial joint
    segment,,2300,spare lightweight
    position,RB1,18.0670,-64.9170,crown of the bight
    segment,,2300,spare lightweight
    position,RJ2,18.0605,-64.9344,final joint

START and END are meters of the old cable from SHORE, and the positions are listed going away from that shore. Their names have to be new: neither in the list, nor removed from it. The first and last are the joints with the old cable, where the ship laid them down. A repair is refused if the old cable that's left can't reach them.

## Renaming

`rename LIST OLD NEW` renames any position, a shore included. OLD is matched without regard to case. NEW is trimmed of spaces, and then used as it's typed, with any commas and quotes. It's refused if it's blank, has a control character, or is another position's name or a removed one. Put `--` before the names if one begins with `-`.

The old name is kept as a `removed` record, such as `removed,RJ1`, so that the repair which laid that joint can't go in again. No later repair or rename can use it, so to undo a rename, go back to the old list. A shore's old name isn't kept, nor is one that still matches, as after a change of case.

## Readings

A file of readings has one or more `reading,FROM,TOWARD,METERS,ERROR,EXCESS` records, in any order.

    reading,St Thomas,St Croix,32506,150,0.7%
    reading,St Croix,St Thomas,39102,100,0.7%

- FROM is the position that the test was made from, and TOWARD is a shore other than FROM.
- METERS is what the test set read, give or take ERROR. Both are whole meters, up to 1,000,000,000, with no commas.
- EXCESS is how much longer the fiber is than the cable, from `0%` to `10%`, with two decimals at most. The `%` is required, and any further cells have to be blank.

A reading allows the cable from (METERS − ERROR) ÷ (1 + EXCESS), rounded down, to (METERS + ERROR) ÷ (1 + EXCESS), rounded up, beyond FROM. That's trimmed to what lies between FROM and TOWARD, and it's a mistake if nothing is left. Every mistaken record is reported, with its line.

Readings toward the same shore see the same fault, so `search` keeps the stretch that they all allow, or gives the lines of two that disagree. With readings toward both shores:
- If the two stretches share even one point, there's one fault, in the shared part.
- If they fall short of each other, there are two faults, one in each.
- If they've passed each other, they're refused, since the list may be missing a repair.

Readings that point away from each other, as from a ship at a joint between two faults, count as having passed each other. So they're refused too. Search each from a file of its own.

For each fault, in list order, it prints this:

    fault 1 of 1: 32180 m to 32380 m of cable from St Thomas, 38730 m to 38930 m from St Croix
    route distance: 31514 m to 31706 m from St Thomas
    middle: 18.065001, -64.934990
    start: 18.065863, -64.935103
    cable: 200 m (lightweight)
    end: 18.064139, -64.934878

The middle is halfway by cable, rounded toward the first shore. The places and route distances are those that `locate` gives from the first shore. Between `start` and `end` there's a `position` line for each position in the stretch, ends included, and a `cable` line for each segment's part of it, if that's a meter or more. Their notes are in parentheses, to tell the ship which spare to load.

## What can still get through

- Two faults that are closer together than the readings' errors can show as one.
- A file with no `length` can be cut short unnoticed, or have a cable length that's typed too long. Even with one, it can pass if it has lost no cable, as when only segments of 0 m are missing.
- A last note can be cut short unnoticed, even with a `length`.
- A comma after a filled ROUTE can pass, as in `segment,0,2,300`, which is 2 m of cable. So can one after three digits, as in `segment,,120,500`. A `length` catches both.
- `> LIST` or `2> LIST` empties the list before the tool starts, and `-o` replaces any file but an input, even a newer list.
- Repairs out of order, a mistyped cut and joints that are listed backward all pass, if the old cable reaches the joints.
- A shore's old name can be given to another position, and two names can look alike.
- `check`, `locate` and `search` exit with 101 if they can't write their output.
- Ditto marks can still hide a segment and a position if they stand for the words `segment` and `position` themselves, on both lines.
- A message can still go into an input after `2>> LIST` if `-o` also names a folder, and that's /dev or has the link by which the list is named.
- Positions that were removed before lists had `removed` records aren't remembered. So a repair that had been cut out whole by then can go in again.

## What's proved, and what's tested

Proved, for every list and every repair:
- A repair is accepted if and only if its cut is on the cable, its names are neither in use nor removed, and the old cable that's left reaches its joints, within 1% plus 20 m.
- The new cable length is the old one, minus what was removed, plus what was inserted.
- The first joint is START meters of cable from the cut's shore. The rest of the repair follows it, whole and in order.
- The positions in the cut are gone, and nothing but the repair is added. What's left of a cut segment has just the cable that wasn't cut out, and keeps its notes.
- Both shores, and every position outside the cut, are unchanged, down to the cells that are written. So is each segment between such a position and its own shore.
- The revised list has the old removed names, and then those of the positions in the cut, in list order.
- A repair that's been applied is refused from then on, however many later repairs have cut into it, and whatever has been renamed in the list. It's known only by its names, so a copy of it with new names can go in again.

Proved, for every list and every rename:
- It's accepted if and only if a position has the old name, and the new name is valid, isn't a removed one, and isn't another position's.
- That position gets the new name, trimmed. Its other cells, the other positions and every segment are unchanged.
- The totals are the same, and every fault is located where it was, from either shore.
- The new name finds that position and no other, and isn't taken for a removed one. A renamed shore is the same end of the cable as before.
- The removed names are kept. The old name is added to them, unless it was a shore's, or it matches the new name, as after a change of case.

Proved, for the files:
- A list is read as just what its records say. They're accepted if and only if:
  - Any `length` is first and true, any removed names come next, and then positions and segments alternate.
  - The last one doesn't stop in a longitude, with no line ending.
  - Every cell can be read, and no cable length or position looks as if it has a comma in a number.
  - No quoted note has a later line that begins as a record does. After a rename, that's checked again on every call.
  - The names are unique, removed ones included.
  - Each segment has enough cable, and a route distance that agrees with the chart.
- A list or a repair that states its length is accepted only if its cable adds up to exactly that.
- A repair that's read has the shore, the cut and the new cable that its records say, and no removed names.
- The text of every list that's written begins with its true length, passes `check`, and reads back as the same list, removed names included.
- Nothing is saved but the result of an accepted repair or rename.
- `splice`, `rename` and `search` make sure that the `-o` file, or else standard output, isn't one of their inputs before they write to it. For `check` and `locate`, that's only tested.
- Once its command line is understood, no command prints or saves anything until it has compared standard error with its inputs. It goes on only if standard error isn't a file, or each input is another file or couldn't be compared with it.

Proved, for every fault distance:
- It's located if and only if it's on the cable, in the segment and at the point that's exactly that much cable from the shore.
- It's measured from the shore that's named, and the same fault gets the same estimate from either shore.
- After a repair, a fault inside a new segment is placed between that segment's own positions, by its cable length. One inside a segment that the cut didn't touch is placed where it was, at the same distance from the shore on its side of the cut.

Proved, for every list and all readings:
- The records are accepted if and only if there's at least one, and each is a reading that allows some of the cable. What it allows is exactly what the rule above gives.
- If there's one fault and every reading is within its error, there's one stretch, and it holds the fault, even one that's between two whole meters. It holds no point that a reading rules out.
- There's one stretch if and only if some point suits every reading, and it's just those points.
- There are two if and only if the readings toward each shore agree among themselves, but the two directions fall short of each other. Each stretch is just what its own readings all allow.
- Directions that have passed each other are refused, with the meters between them.
- Readings are said to disagree if and only if two toward one shore have no point in common, and the two that are named are such a pair.
- The order of the readings changes neither the stretches nor whether they're refused.
- The positions and cable that are found in a stretch are just those that lie in it, in list order, and the cable adds up to exactly its length. Printing them, with their notes and the stretch's start, middle and end, is only tested.

The proofs are about runs that finish, so they don't rule out a panic or running out of memory. They take these jobs as given, which are only tested:
- Distances on the earth, and the coordinates of a point part way along a segment.
- What a cell means as a name, as degrees, as an excess or as a kind of record, which lines of a note begin as a record does, which lengths and positions look as if they have a comma, and which names count as the same.

Also only tested:
- Reading a file that has a byte-order mark or blank rows, and noticing that its last record has no line ending.
- That ditto marks for names, numbers or notes never hide a position or a segment, and that a file that's cut short never moves a position.
- That a well-formed repair file is accepted, and that a comma in a cut's numbers is refused.
- That a cut segment's route distance is exactly the charted one. It's proved to be within the tolerance.
- That every mistaken reading is reported, and not just the first.
- That the commands pass on the right files, numbers and text, the printed reports and their route distances, the messages, and the exit codes.
- That a link to an input, or standard output or standard error that's redirected to one, counts as that input, and that a crash can't leave the revised list half saved.

src/service_life.tests compares the tool with a plain model on cables that bend, through up to six repairs that are laid off the line and cut into each other, with renames between them. src/search_model.tests compares what `search` prints with a model that asks each reading about every meter of the cable.
