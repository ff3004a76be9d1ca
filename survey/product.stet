// States what a spending is, as an exact product of ratios.

part of spending

internal spec data Product { numerator: Int, denominator: Int }

internal spec fn Product.one() -> Product { Product { numerator: 1, denominator: 1 } }

// Multiplies it by the ratio, once for each report. A ratio's units are thousandths.
internal spec fn Product.times(self, ratio: Ratio, reports: Int) -> Product {
  Product {
    numerator: @numerator * ratio.units.power(reports),
    denominator: @denominator * Int(1000).power(reports),
  }
}

internal spec fn Product.times_each(self, ratios: [Ratio]) -> Product {
  decreases ratios.size
  claim if @is_at_least_one() { result.is_at_least_one() }

  last = ratios.last() else return self
  before = @times_each(ratios[..ratios.size - 1])
  proof times_only_grows(before, last, 1, last)
  before.times(last, 1)
}

internal spec fn Product.is_within(self, limit: Ratio) -> Bool {
  @numerator * 1000 <= limit.units * @denominator
}

internal spec fn Product.is_at_least_one(self) -> Bool { 0 < @denominator <= @numerator }

internal spec fn Spending.total(self) -> Product { total_of(@counts.entry_list()) }

type RatioCount = MapEntry<QuotedRatio, Size>

spec fn total_of(counts: [RatioCount]) -> Product {
  claim result.is_at_least_one()

  last = counts.last() else return Product.one()
  before = total_of(counts[..counts.size - 1])
  proof times_only_grows(before, last.key.ratio, last.value, last.key.ratio)
  before.times(last.key.ratio, last.value)
}

// Whether the room is the limit divided by what's been spent, which is within it.
spec fn Room.is_left(self, limit: Ratio, spent: Product) -> Bool {
  @numerator.value() == limit.units * spent.denominator
    and @denominator.value() == spent.numerator * 1000
    and spent.is_within(limit)
}

proof fn times_only_grows(spent: Product, ratio: Ratio, reports: Int, limit: Ratio) {
  claim if spent.is_at_least_one() { spent.times(ratio, reports).is_at_least_one() }
  claim if spent.is_at_least_one() and spent.times(ratio, reports).is_within(limit) {
    spent.is_within(limit)
  }

  if not spent.is_at_least_one() { return }
  power_grows_with_base(1000, ratio.units, reports)
}

// Once the limit is passed, later ratios can't bring the spending back within it.
proof fn more_never_fits(spent: Product, ratios: [Ratio], done: Int, limit: Ratio) {
  require spent.is_at_least_one(), 0 <= done <= ratios.size
  decreases ratios.size
  claim if spent.times_each(ratios).is_within(limit) {
    spent.times_each(ratios[..done]).is_within(limit)
  }

  if done == ratios.size { return }
  before = ratios[..ratios.size - 1]
  more_never_fits(spent, before, done, limit)
}

proof fn the_rest_never_fits(counts: [RatioCount], done: Int, limit: Ratio) {
  require 0 <= done <= counts.size
  decreases counts.size
  claim if total_of(counts).is_within(limit) { total_of(counts[..done]).is_within(limit) }

  if done == counts.size { return }
  (before, last) = (counts[..counts.size - 1], counts[counts.size - 1])
  times_only_grows(total_of(before), last.key.ratio, last.value, limit)
  the_rest_never_fits(before, done, limit)
}

proof fn room_shrinks(room: Room, limit: Ratio, spent: Product, ratio: Ratio, reports: Int) {
  require room.is_left(limit, spent)
  claim room.numerator.value() * Int(1000).power(reports)
    == limit.units * spent.times(ratio, reports).denominator
  claim room.denominator.value() * ratio.units.power(reports)
    == spent.times(ratio, reports).numerator * 1000
}

// Raising a count in the middle is the same as multiplying at the end.
proof fn one_count_grows(before: [RatioCount], after: [RatioCount], at: Int, reports: Size) {
  decreases before.size

  spec grew = 0 <= at < before.size
    and after.size == before.size
    and after[at].key == before[at].key
    and after[at].value == before[at].value + reports
    and every other in 0..before.size { other == at or after[other] == before[other] }

  claim if grew {
    total_of(after) == total_of(before).times(before[at].key.ratio, reports)
  }

  if not grew { return }
  end = before.size - 1
  (ratio, last) = (before[at].key.ratio, before[end])
  if at == end {
    counts_add(total_of(before[..end]), ratio, last.value, reports)
  } else {
    one_count_grows(before[..end], after[..end], at, reports)
    times_commutes(total_of(before[..end]), ratio, reports, last.key.ratio, last.value)
  }
}

proof fn counts_add(spent: Product, ratio: Ratio, m: Size, n: Size) {
  claim spent.times(ratio, m + n) == spent.times(ratio, m).times(ratio, n)

  power_of_sum(ratio.units, m, n)
  power_of_sum(1000, m, n)
}

proof fn times_commutes(spent: Product, a: Ratio, m: Int, b: Ratio, n: Int) {
  claim spent.times(a, m).times(b, n) == spent.times(b, n).times(a, m)
}

proof fn powers_agree(base: Int, exponent: Int) {
  claim big.power(base, exponent) == base.power(exponent)
}
