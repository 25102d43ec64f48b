const span = Span { low: 1, high: 14 }

test "a day's share follows the height of the curve" {
  // The ends are a third of the way up, where the height is 7/27.
  shares = Curve(2, 3, 4).shares()
  expect shares.map(share => (share * 41.0).round_to(6)) == [7.0, 27.0, 7.0]
  expect Curve.on(9).shares() == [1.0]
}

test "the shares add up to one, and the peak has the most" (curve: Curve) {
  shares = curve.shares()
  expect shares.sum().is_near(1.0, 1e-9)
  expect shares.all(share => 0.0 < share <= shares[curve.peak - curve.first])
}

test "a curve slides to the edge and keeps its shape" {
  expect Curve(3, 4, 7).dragged(:whole, 2, span) == Curve(5, 6, 9)
  expect Curve(3, 4, 7).dragged(:whole, -9, span) == Curve(1, 2, 5)
  expect Curve(3, 4, 7).dragged(:whole, 99, span) == Curve(10, 11, 14)
}

test "an end pushes the peak, and stops at the other end" {
  expect Curve(3, 4, 7).dragged(:first, 2, span) == Curve(5, 5, 7)
  expect Curve(3, 4, 7).dragged(:first, 9, span) == Curve.on(7)
  expect Curve(3, 4, 7).dragged(:last, -9, span) == Curve.on(3)
}

test "a peak moves inside the curve, and then takes it along" {
  expect Curve(3, 4, 7).dragged(:peak, 2, span) == Curve(3, 6, 7)
  expect Curve(3, 4, 7).dragged(:peak, 5, span) == Curve(5, 9, 9)
  expect Curve.on(5).dragged(:peak, -2, span) == Curve.on(3)
}
