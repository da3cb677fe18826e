// Her hourly rate, and what it comes to for a day's bill.

pub type Money = Decimal(2)

pub data Rate { per_hour: Money } where 0 <= per_hour <= 99_999_999.99

Rate is Shown {
  fn text(self) -> Text { "{@per_hour}" }
}

pub Rate is FromText {
  misfit = "must be one to eight digits, perhaps with a point and one or two more"

  fn read(text: Str) -> Rate? {
    (whole, fraction) = text.cut('.')
    if not is_digits(whole, at_most: 8) { return none }
    if fraction is some(cents) and not is_digits(cents, at_most: 2) { return none }
    Rate { per_hour: try Money.read(text) }
  }
}

fn is_digits(text: Str, at_most: Size) -> Bool {
  1 <= text.size <= at_most and text.bytes.all(byte => byte.is_digit())
}

// Rounds to the nearest cent, and a half goes up.
pub fn Rate.amount_for(self, seconds: Size) -> Money {
  claim result.units == @cents_for(seconds)

  @per_hour.mul_div(seconds, 3600, :half_up) else panic("a day at eight digits an hour fits")
}

pub spec fn Rate.cents_for(self, seconds: Int) -> Int {
  (@per_hour.units * seconds + 1800).floor_div(3600)
}
