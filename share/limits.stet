// How much of a crop a member wants in a week.

// In the crop's unit.
pub type Most = Int
  where 1 <= it <= 99, "Enter a whole number from 1 to 99, or leave it blank for no limit."

pub data Limit { most: Most, takes_extras: Bool = false }

// The number and the tick are sent apart, so a screen that's out of date can't undo the other one.
pub type LimitChange = set(Most) | clear | take_extras(Bool)

// The server saves this, and the page shows it in the meantime.
pub fn changed(limit: Limit?, change: LimitChange) -> Limit? {
  match change {
    :set(most) => Limit { most, takes_extras: limit?.takes_extras else false }
    :clear => none
    :take_extras(takes_extras) => limit.map(it => Limit { ..it, takes_extras })
  }
}
