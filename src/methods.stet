// The choices that a guide is drafted with. These types say what a guide can hold, which takes in
// older ones. limits.stet says what a new draft may ask for.
import json { Json }

pub type EmployerCount = Int where 2 <= it <= 10_000
pub type Share = Int where 1 <= it <= 100
pub type Percent = Int where 1 <= it <= 100

// Without the `where`, a group could have enough employers and yet no way to share out its weight.
pub data Method is Json {
  min_employers: EmployerCount = 5,
  max_share_percent: Share = 20,
  max_margin_percent: Percent? = none,
  max_change_margin_percent: Percent? = none,
} where min_employers * max_share_percent >= 100
