// The days that she has chosen to see.
import time

// Both ends are included. A period with no `from` or no `to` is open at that end.
pub data Period { from: time.Date? = none, to: time.Date? = none }

pub fn Period.is_chosen(self) -> Bool { @from is not none or @to is not none }

pub fn Period.has(self, date: time.Date) -> Bool { @overlaps(date, date) }

// This is what `has` means, written apart from it so that a slip there is caught.
pub spec fn Period.includes(self, date: time.Date) -> Bool {
  (@from else date) <= date <= (@to else date)
}

// The dates may come in either order, since a change of the clocks can turn the date back.
pub fn Period.overlaps(self, one: time.Date, other: time.Date) -> Bool {
  starts_later = @from is some(from) and one < from and other < from
  ends_earlier = @to is some(to) and to < one and to < other
  not starts_later and not ends_earlier
}
