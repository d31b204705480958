test "only the relative order counts, and a tie is an order of its own" {
  expect shape_of([3, 1, 2]) == shape_of([Int.max_value(), 0, 20])
  expect shape_of([3, 1, 2]) != shape_of([3, 2, 1])
  expect shape_of([9, 1, 1]) == shape_of([1, 0, 0])
  expect shape_of([9, 1, 1]) != shape_of([9, 1, 2])
}

test "three marbles can be sent in thirteen different ways" {
  var shapes = Set<Shape>()
  for n in 0..1_000 { shapes.add(shape_of([n / 100, n / 10 % 10, n % 10])) }
  expect shapes.size == 13
}
