// Works out, with no rounding, how much privacy a person's reports have used together.

part product

import big { Nat }
import json { Json }
import ./mechanism { Ratio, ratio_scale }

// The highest ratio that one more report could have within a limit. At 1, none is possible.
pub type Allowance = Decimal(3) where it >= 1

// A ratio has up to 19 digits, which many readers of JSON would round, so it's saved as text.
internal data QuotedRatio { ratio: Ratio }

pub QuotedRatio is StandIn {
  fn stand_in(self) -> Text { @ratio.text() }

  rejection = "must be a number above 1, with up to three decimal places"

  fn from_stand_in(take text: Text) -> QuotedRatio? {
    number = try ThreePlaces.read(text)
    if number <= 1 { none } else { QuotedRatio { ratio: Ratio.units(number.units) } }
  }
}

type ThreePlaces = Decimal(3)

// The product of the ratios of some reports. That gains digits with every report, so only the
// number of reports at each ratio is kept, and they're multiplied out when a limit calls for it.
internal type Spending { internal readonly reports: Size, counts: Map<QuotedRatio, Size> }
  claim @reports == @counts.values().sum()

pub Spending is Json

internal fn Spending.new() -> Spending { Spending { reports: 0, counts: Map() } }

internal fn Spending.add(edit self, ratio: Ratio, reports: Size) {
  proved require @reports + reports <= Size.max_items()
  claim @reports == old @reports + reports
  claim @total() == (old self).total().times(ratio, reports)

  spec before = @counts.entry_list()
  key = QuotedRatio { ratio }
  @counts[key] = (@counts.get(key) else 0) + reports
  @reports += reports
  proof one_count_grows(
    before,
    @counts.entry_list(),
    before.find_where(count => count.key == key) else -1,
    reports,
  )
}

// Whether it would be within the limit after one more report at each of these ratios.
internal fn Spending.can_add(self, ratios: [Ratio], limit: Ratio) -> Bool {
  claim result == @total().times_each(ratios).is_within(limit)

  proof more_never_fits(@total(), ratios, 0, limit)
  var room = @room_under(limit) else return false
  for at, ratio in ratios {
    // The room is exactly what the ratios so far leave of the limit.
    invariant room.is_left(limit, @total().times_each(ratios[..at]))

    proof more_never_fits(@total(), ratios, at + 1, limit)
    proof room_shrinks(room, limit, @total().times_each(ratios[..at]), ratio, 1)
    room = room.after(ratio, 1) else return false
  }

  true
}

// The limit divided by the spending, rounded down, and at least 1.
internal fn Spending.left_of(self, limit: Ratio) -> Allowance {
  claim result.units == max(limit.units * @total().denominator / @total().numerator, 1000)

  room = @room_under(limit) else return 1
  room.rounded_down()
}

// Returns none if the spending is above the limit. It stops as soon as that's known, so a great
// many different ratios aren't all multiplied.
fn Spending.room_under(self, limit: Ratio) -> Room? {
  claim (result is not none) == @total().is_within(limit)
  claim if result is some(room) { room.is_left(limit, @total()) }

  counts = @counts.entry_list()
  var room = Room { numerator: nat(limit.units), denominator: nat(ratio_scale) }
  for at, count in counts {
    // The room is exactly what the counts so far leave of the limit.
    invariant room.is_left(limit, total_of(counts[..at]))

    proof the_rest_never_fits(counts, at + 1, limit)
    proof room_shrinks(room, limit, total_of(counts[..at]), count.key.ratio, count.value)
    room = try room.after(count.key.ratio, count.value)
  }

  room
}

// A limit divided by some spending that's within it, as an exact fraction.
data Room { numerator: Nat, denominator: Nat }

// Returns none if that many reports at the ratio don't fit.
fn Room.after(self, ratio: Ratio, reports: Size) -> Room? {
  spec top = @numerator.value() * Int(1000).power(reports)
  spec bottom = @denominator.value() * ratio.units.power(reports)

  claim (result is not none) == (top >= bottom)
  claim if result is some(room) {
    room.numerator.value() == top and room.denominator.value() == bottom
  }

  proof powers_agree(1000, reports)
  numerator = @numerator.mul(nat(ratio_scale).pow(reports))
  denominator = @denominator.mul(nat(ratio.units).pow(reports))
  if numerator.compare(denominator) < 0 { none } else { Room { numerator, denominator } }
}

fn Room.rounded_down(self) -> Allowance {
  proved require @denominator.value() > 0
  proved require 1000 <= @numerator.value() * 1000 / @denominator.value() <= Int.max_value()
  claim result.units == @numerator.value() * 1000 / @denominator.value()

  division = @numerator.mul(nat(ratio_scale)).div_rem(@denominator) else panic("no ratio is 0")
  units = division.quotient.to_u64() else panic("what's left is no more than the limit")
  Allowance.units(Int(units))
}

fn nat(number: Int) -> Nat {
  proved require number >= 0
  claim result.value() == number

  Nat.from_u64(u64(number))
}
