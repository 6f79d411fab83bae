// Whose fault it is: one lamp, one sensor, one shelter's power or one circuit.

pub type Kind = lamp | sensor | power | circuit

// `owner` is a circuit's id for a circuit, and otherwise a shelter's.
pub data Fault { kind: Kind, owner: Text }

pub fn Fault.new(kind: Kind, owner: Str) -> Fault { Fault { kind, owner } }

// What its track is stored under.
pub fn Fault.key(self) -> (Text, Text) { (@kind.name, @owner) }
