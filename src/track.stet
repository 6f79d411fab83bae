// What's kept of the earlier repairs of one lamp, one sensor, one shelter's power or one circuit.
// It's a fixed size, so reports and the list cost the same however many there have been.
import server/store

pub type Track { pub readonly ended: Int = 0 }  // by a report or by the office

pub Track is store.Row

pub fn Track.new() -> Track { Track {} }

pub fn Track.end_repair(edit self) { @ended += 1 }
