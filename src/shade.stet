// A shelter's usual shade. It's learned against each neighbor separately, so that nothing shifts
// when another neighbor is added, goes silent or is judged faulty.
import server/store
import ./reading { Lux }

// On a darker day than this, a neighbor's reading is no measure of anything.
pub const least_daylight = 500

const learning_days = 7

// How bright it was at a neighbor around noon.
pub data Midday { neighbor: Text, lux: Lux } where lux >= least_daylight

// `share` is this shelter's light, in ten-thousandths of the neighbor's.
type Share = Int where it >= 1
data Usual { share: Share, days: Int }

pub type Shade { usual: Map<Text, Usual> = Map() }
pub Shade is store.Row

pub fn Shade.new() -> Shade { Shade {} }

fn share_of(lux: Lux, other: Midday) -> Share { max(lux * 10_000 / other.lux, 1) }

// Takes in a day on which the sensor looked healthy.
pub fn Shade.learn(edit self, lux: Lux, others: [Midday]) {
  for other in others {
    today = share_of(lux, other)
    edit usual = @usual.get_or_insert(other.neighbor, Usual { share: today, days: 0 })
    if usual.days < learning_days {
      usual.share = (usual.share * usual.days + today) / (usual.days + 1)
      usual.days += 1
    } else {
      // It rises by up to 1% a day but falls by only 0.2%, or dirt would be learned as it built up.
      usual.share =
        today.clamp(usual.share - usual.share / 500, usual.share + usual.share.ceil_div(100))
    }
  }
}

pub fn Shade.forget_all_but(edit self, neighbors: [Text]) {
  @usual.retain((neighbor, _) => neighbors.has(neighbor))
}

// Today's light as a percentage of the usual, going by each neighbor that's been learned.
pub fn Shade.percents_of_usual(self, lux: Lux, others: [Midday]) -> List<Int> {
  others.filter_map(other => {
    usual = try @usual.get(other.neighbor)
    if usual.days < learning_days { none } else { share_of(lux, other) * 100 / usual.share }
  })
}

// False if a shade has been learned, but not against any of these.
pub fn Shade.can_compare(self, others: [Midday]) -> Bool {
  @usual_percent() is none or not @percents_of_usual(0, others).is_empty()
}

// The shelter's usual light, as a percentage of its median neighbor's. It's none until that's
// learned.
pub fn Shade.usual_percent(self) -> Int? {
  shares = @usual.values().filter(usual => usual.days >= learning_days).map(usual => usual.share)
  if shares.is_empty() { none } else { shares.sorted()[shares.size / 2] / 100 }
}
