// The spells in which a shelter was out of service, so that nobody waited there.
import server/store
import ./schedule { Period }

pub type Closures { pub readonly past: List<Period> = [], out_since: Moment? = none }

pub Closures is store.Row

pub fn Closures.new() -> Closures { Closures {} }

// The office may say the same thing twice, which neither begins nor ends a spell.
pub fn Closures.record(edit self, in_service: Bool, now: Moment) {
  if not in_service {
    @out_since = @out_since else now
  } else if @out_since.take() is some(began) {
    @past.push(Period { on: began, off: now })
  }
}
