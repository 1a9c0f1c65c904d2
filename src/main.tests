// Runs the real main on a simulated machine. This has the tests of how files are read and saved,
// and the helpers and expected lists for each command's own tests, which are in commands/.
import server/scenarios {
  CommandResult, check_all_or_nothing, check_concurrent, read_file, run_command, write_file,
}
import ./samples { file_of }

pub const cable: [u8] = embed "../examples/cable.csv"
pub const repair: [u8] = embed "../examples/repair.csv"
const readings: [u8] = embed "../examples/readings.csv"

pub fn with_tool(scene: fn()) {
  scenarios.run(
    main,
    autostart: false,
    files: [("cable.csv", cable), ("repair.csv", repair), ("readings.csv", readings)],
    scene,
  )
}

pub fn write_lines(path: Str, lines: [Str]) { write_file(path, file_of(lines)) }

pub fn printed(lines: [Str]) -> CommandResult { CommandResult { stdout: file_of(lines) } }

pub fn refused(exit_code: u8, messages: [Str]) -> CommandResult {
  CommandResult { exit_code, stderr: messages.map(message => "splicer: {message}\n").join("") }
}

// The cut leaves 31800 - 18940 m after AC2, and 45620 - 32800 m before J1. The stubs' route
// distances were worked out separately, by Vincenty's formula.
pub const revised = """
  length,74710
  position,St Thomas,18.3420,-64.9780,beach manhole
  segment,5894,5920,double armor
  position,AC1,18.2900,-64.9900,alter course
  segment,12889,13020,single armor
  position,AC2,18.1800,-64.9500,shelf edge
  segment,12359,12860,lightweight
  position,RJ1,18.0692,-64.9355,initial joint
  segment,1974,2300,spare lightweight
  position,RB1,18.0670,-64.9170,crown of the bight
  segment,1978,2300,spare lightweight
  position,RJ2,18.0605,-64.9344,final joint
  segment,12325,12820,lightweight
  position,J1,17.9500,-64.9200,factory joint
  segment,18845,19790,lightweight
  position,AC3,17.7800,-64.9300,alter course
  segment,5590,5700,double armor
  position,St Croix,17.7450,-64.8920,beach manhole

  """

pub const changes = """
  cable length: 71110 m - 1000 m removed + 4600 m inserted = 74710 m
  route distance: was 68872 m, now 71854 m
  positions removed: none
  positions inserted: RJ1, RB1, RJ2

  """

// The revised list, once a later repair has cut out all of the first one.
pub const twice_revised = """
  length,75510
  removed,RJ1
  removed,RB1
  removed,RJ2
  position,St Thomas,18.3420,-64.9780,beach manhole
  segment,5894,5920,double armor
  position,AC1,18.2900,-64.9900,alter course
  segment,12889,13020,single armor
  position,AC2,18.1800,-64.9500,shelf edge
  segment,12067,12560,lightweight
  position,SJ1,18.0718,-64.9360
  segment,1542,6000
  position,SJ2,18.0580,-64.9340
  segment,12045,12520,lightweight
  position,J1,17.9500,-64.9200,factory joint
  segment,18845,19790,lightweight
  position,AC3,17.7800,-64.9300,alter course
  segment,5590,5700,double armor
  position,St Croix,17.7450,-64.8920,beach manhole

  """

test "a missing file or command exits with 2" with scenarios {
  with_tool(() => {
    expect run_command("check nothing") == refused(2, ["nothing: no such file or folder"])
    expect run_command("splice cable.csv lost.csv")
      == refused(2, ["lost.csv: no such file or folder"])
    expect run_command("").exit_code == 2
  })
}

test "an input is never overwritten" with scenarios {
  with_tool(() => {
    for out in ["cable.csv", "./cable.csv", "repair.csv"] {
      expect run_command("splice cable.csv repair.csv -o {out}")
        == refused(3, ["--out is one of the inputs, which are never overwritten"])
    }

    expect read_file("cable.csv") == cable.utf8_lossy()
      and read_file("repair.csv") == repair.utf8_lossy()
  })
}

test "a list that can't be saved exits with 3" with scenarios {
  with_tool(() => {
    expect run_command("splice cable.csv repair.csv -o nowhere/new.csv")
      == refused(3, ["nowhere/new.csv: no such file or folder"])
  })
}

test "whatever fails, the revised list is saved whole or not at all" with scenarios {
  with_tool(() => {
    write_file("new.csv", cable)
    check_all_or_nothing("splice cable.csv repair.csv -o new.csv")
  })
}

test "a list can be read or saved while another run saves it" with scenarios {
  other = each("check new.csv", "splice cable.csv repair.csv -o new.csv", "rename new.csv J1 J2")
  with_tool(() => {
    write_file("new.csv", cable)
    check_concurrent("splice cable.csv repair.csv -o new.csv", other)
  })
}

test "whatever fails, a renamed list is saved whole or not at all" with scenarios {
  with_tool(() => {
    write_file("new.csv", cable)
    check_all_or_nothing("rename cable.csv J1 J2 -o new.csv")
  })
}
