// Whose fault it is: one lamp, one sensor, one shelter's power or one circuit.

pub type Kind = lamp | sensor | power | circuit

// `owner` is a circuit's id for a circuit, and otherwise a shelter's.
pub data Fault { kind: Kind, owner: Text }

pub fn Fault.new(kind: Kind, owner: Str) -> Fault { Fault { kind, owner } }

// What its track is stored under.
pub fn Fault.key(self) -> (Text, Text) { (@kind.name, @owner) }

// An open repair's id is worked out and not stored, so those from before there were ids have one
// too. How many of this fault's repairs have `ended` tells it from the others, whatever the clock
// does, and the time tells it from any that a restored backup has lost.
pub fn Fault.repair_id(self, ended: Int, opened_at: Moment) -> Text {
  "{@kind.name}.{@owner}.{ended}.{opened_at.ms()}"
}

// The fault that a repair with this id would be for. No owner has a dot in its id.
pub fn Fault.from_repair_id(id: Str) -> Fault? {
  [kind, owner, ..] = id.split('.').list() else return none
  Fault(try Kind.from_name(kind), owner)
}
