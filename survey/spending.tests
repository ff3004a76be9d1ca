fn spending_of(ratios: [Ratio]) -> Spending {
  var spending = Spending.new()
  for ratio in ratios { spending.add(ratio, 1) }
  spending
}

const highest: Ratio = 9_223_372_036_854_775.807

test "what's left is rounded down, and is at least 1" {
  expect spending_of([]).left_of(9) == 9
  expect spending_of([3]).left_of(10) == 3.333
  expect spending_of([3]).left_of(20) == 6.666
  expect spending_of([3, 2, 3]).left_of(100) == 5.555
  expect spending_of([3, 3]).left_of(each(1.001, 8.999, 9, 9.008)) == 1
  expect spending_of([3, 3]).left_of(9.009) == 1.001
}

test "a limit can be reached, but not passed by any amount" {
  expect spending_of([1.1, 1.1]).can_add([1.1], 1.331)
  expect not spending_of([1.1, 1.1]).can_add([1.1], 1.33)

  // These make 1.002001.
  expect not spending_of([]).can_add([1.001, 1.001], 1.002)
  expect not spending_of([1.001]).can_add([1.001], 1.002)
}

test "the highest limit and ratio are as exact as any" {
  expect spending_of([]).left_of(highest).units == highest.units
  expect spending_of([]).can_add([highest], highest)
  expect not spending_of([]).can_add([highest], highest - 0.001)
  expect spending_of([7]).left_of(highest) == 1_317_624_576_693_539.401
  expect spending_of([highest, highest]).left_of(highest) == 1
}

type SmallRatio = Ratio where it <= 4
type SmallRatios = List<SmallRatio> where it.size <= 4

test "it agrees with plain arithmetic, where that fits" (before: SmallRatios, after: SmallRatios) {
  var top = i128(1), bottom = i128(1)
  for ratio in before + after {
    top *= ratio.units
    bottom *= 1000
  }

  // The limits on either side of the product.
  units = Int(top * 1000 / bottom) + each(-1, 0, 1, 5000)
  if units <= 1000 { return }

  limit = Ratio.units(units)
  expect spending_of(before).can_add(after, limit) == (top * 1000 <= bottom * units)
  expect spending_of(before + after).left_of(limit).units == max(bottom * units / top, 1000)
}
