// Works out, with no rounding, how much privacy a person's reports have used together.

import big { Nat }
import json { Json }
import ./mechanism { Ratio, ratio_scale }

// The highest ratio that one more report could have within a limit. At 1, none is possible.
pub type Allowance = Decimal(3) where it >= 1

// A ratio has up to 19 digits, which many readers of JSON would round, so it's saved as text.
internal data QuotedRatio { ratio: Ratio }

pub QuotedRatio is StandIn {
  fn stand_in(self) -> Text { @ratio.text() }

  rejection = "must be a number above 1, with up to three decimal places"

  fn from_stand_in(take text: Text) -> QuotedRatio? {
    number = try ThreePlaces.read(text)
    if number <= 1 { none } else { QuotedRatio { ratio: Ratio.units(number.units) } }
  }
}

type ThreePlaces = Decimal(3)

// The product of the ratios of some reports. That gains digits with every report, so only the
// number of reports at each ratio is kept, and they're multiplied out when a limit calls for it.
internal type Spending { counts: Map<QuotedRatio, Size> }
  claim @counts.values().sum() <= Size.max_items()

pub Spending is Json

internal fn Spending.new() -> Spending { Spending { counts: Map() } }

// How many reports it covers.
internal fn Spending.reports(self) -> Size { @counts.values().sum() }

internal fn Spending.add(edit self, ratio: Ratio, reports: Size) {
  proved require @reports() + reports <= Size.max_items()

  key = QuotedRatio { ratio }
  @counts[key] = (@counts.get(key) else 0) + reports
}

// Whether it would be within the limit after one more report at each of these ratios.
internal fn Spending.can_add(self, ratios: [Ratio], limit: Ratio) -> Bool {
  var room = @room_under(limit) else return false
  for ratio in ratios { room = room.after(ratio, 1) else return false }
  true
}

// The limit divided by the spending, rounded down, and at least 1.
internal fn Spending.left_of(self, limit: Ratio) -> Allowance {
  room = @room_under(limit) else return 1
  room.rounded_down()
}

// Returns none if the spending is above the limit. It stops as soon as that's known, so a great
// many different ratios aren't all multiplied.
fn Spending.room_under(self, limit: Ratio) -> Room? {
  var room = Room { numerator: nat(limit.units), denominator: nat(ratio_scale) }
  for key, reports in @counts { room = try room.after(key.ratio, reports) }
  room
}

// A limit divided by some spending that's within it, as an exact fraction.
data Room { numerator: Nat, denominator: Nat }

// Returns none if that many reports at the ratio don't fit.
fn Room.after(self, ratio: Ratio, reports: Size) -> Room? {
  numerator = @numerator.mul(nat(ratio_scale).pow(reports))
  denominator = @denominator.mul(nat(ratio.units).pow(reports))
  if numerator.compare(denominator) < 0 { none } else { Room { numerator, denominator } }
}

fn Room.rounded_down(self) -> Allowance {
  division = @numerator.mul(nat(ratio_scale)).div_rem(@denominator) else panic("no ratio is 0")
  units = division.quotient.to_u64() else panic("what's left is no more than the limit")
  Allowance.units(Int(units))
}

fn nat(number: Int) -> Nat { Nat.from_u64(u64(number)) }
