// The record of each repair that a report or a tick has closed.
import json { Json }
import system
import server/store
import ./darkness { Hours }
import ./entry { Entry, Site }
import ./fault { Kind }

pub data Record is Json {
  id: Text,
  kind: Kind,
  symptom: Text,
  circuit: Text,
  shelters: List<Site>,
  parts: List<Text>,
  opened_at: Moment,
  closed_at: Moment,
  passenger_hours: Hours,
}

pub fn Record.new(repair: Entry, closed_at: Moment) -> Record {
  Record {
    id: repair.id,
    kind: repair.kind,
    symptom: repair.symptom,
    circuit: repair.circuit,
    shelters: repair.shelters,
    parts: repair.parts,
    opened_at: repair.opened_at,
    closed_at,
    passenger_hours: repair.passenger_hours,
  }
}

// Records are numbered from 0 as they close, which keeps their order if the clock is set back.
// They're on disk, since they would fill the memory in the end.
pub type History = store.Table<Int, Record, store.OnDisk, Indexes>

// A record is found under each shelter and circuit that could be asked for, so no page has to scan
// for matches. "" stands for any, since it's nobody's id.
pub data Indexes { filter: store.Index<(Text, Text)> }

pub Indexes is store.Indexes<Int, Record> {
  fn add_keys(edit self, _number: Int, record: Record) {
    for circuit in ["", record.circuit[..]] {
      @filter.add(("", circuit))
      for site in record.shelters { @filter.add((site.id, circuit)) }
    }
  }
}

// The records that name this shelter and have this circuit, latest first. Either may be "" for any.
pub fn page(
  history: History,
  shelter: Str,
  circuit: Str,
  from: Str,
  limit: Int,
) -> store.Page<Record> {
  // The usual limit on a page's bytes would end it after 15 records of full circuits.
  history
    .all_with_key(it => it.filter, (shelter, circuit))
    .reversed()
    .page(from, limit, (_, record) => some(copy record), max_bytes: system.no_limit)
}
