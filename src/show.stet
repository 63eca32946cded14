// What is to be performed, and by which machines.
import ./node { Config }
import ./sheet { Line, Span, curtain_up }

pub const booth_name = "manager"

pub data Show {
  sheet: List<Line>,
  nodes: List<Config>,  // One for each desk.
  heartbeat: Duration,
  standby: Span = 0s,  // How long before its time each cue is due to be called.
} where heartbeat > 0s

// The booth is the stage manager's machine. A desk is known by its position in `Show.nodes`.
pub type Machine = booth | desk(Size)

pub fn Show.last_deadline(self) -> Moment {
  @sheet.map(line => line.deadline).max() else curtain_up()
}

// A desk's name counts the desks of its own department, as in "sound-2".
pub fn Show.desk_names(self) -> List<Text> {
  var counts = Map<Text, Int>()
  @nodes.map(config => {
    department = config.department.name
    counts.increment(department)
    "{department}-{counts[department]}"
  })
}

pub fn Show.machine_named(self, name: Str) -> Machine? {
  if name == booth_name { return :booth }
  :desk(try @desk_names().find_where(each => each == name))
}
