# splicer

Checks an undersea cable's route position list, locates faults on it, and applies repairs to it. It keeps *route distance*, over the chart, apart from *cable length*, which includes slack. All lengths are in whole meters.

Build it with `stet build`, which writes tmp/main, and then try it:

    tmp/main check examples/cable.csv
    tmp/main locate examples/cable.csv 32280 --from "St Thomas"
    tmp/main splice examples/cable.csv examples/repair.csv -o tmp/revised.csv

- `check` prints the list's totals, or its mistakes with their line numbers. The other commands check the list too.
- `locate` estimates where a fault is, from the length of cable between it and either shore.
- `splice` saves the revised list, or prints it if there's no `-o`. It says what changed on standard error:

      cable length: 71110 m - 1000 m removed + 4600 m inserted = 74710 m
      route distance: was 68872 m, now 71854 m
      positions removed: none
      positions inserted: RJ1, RB1, RJ2

It exits with 1 if a list, a repair, a shore or a distance is refused, with 2 for a wrong command line or a file that can't be read, and with 3 if the revised list couldn't be written.

## A list

A list is a CSV file of alternating records. Its first and last positions are the shores.

    position,St Thomas,18.3420,-64.9780,beach manhole
    segment,5894,5920,double armor
    position,AC1,18.2900,-64.9900,alter course

- `position,NAME,LATITUDE,LONGITUDE` has a unique name, and WGS 84 decimal degrees. South and west are negative.
- `segment,ROUTE,CABLE` needs at least as much cable as route. ROUTE has to be within 1% plus 20 m of the distance between the segment's ends. Leave it empty to have it worked out.
- Any further cells, such as a depth or a cable type, are notes, and are kept.

## A repair

A repair is a `cut,SHORE,START,END` record, and then a short list of the joints and new cable.

    cut,St Thomas,31800,32800
    position,RJ1,18.0692,-64.9355,initial joint
    segment,,2300,spare lightweight
    position,RB1,18.0670,-64.9170,crown of the bight
    segment,,2300,spare lightweight
    position,RJ2,18.0605,-64.9344,final joint

START and END are meters of the old cable from SHORE, and the positions are listed going away from that shore. Their names have to be new. The first and last are the joints with the old cable, where the ship laid them down. A repair is refused if the old cable that's left can't reach them.

## What's proved, and what's tested

Proved, for every list and every repair that's accepted:
- The new cable length is the old one, minus what was removed, plus what was inserted.
- Both shores, and every position outside the cut, are unchanged. So is each segment between such a position and its own shore.
- Each of the repair's positions is in the revised list, and none has a name from the old list. So a repair is refused on the list that it produced.

Proved, for every fault distance:
- It's located if and only if it's on the cable, in the segment and at the point that's exactly that much cable from the shore.
- The estimate is the same from both shores.

Every list that's built is checked to alternate, and to have no less cable than route in any segment.

Only tested: reading and writing the files, the printed reports, distances and coordinates on the earth, route distances, that a good repair is accepted, the order of its joints and the split of the segments that it cuts, that inputs are never overwritten, and that a crash can't leave the revised list half saved.
