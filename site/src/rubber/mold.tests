fn square(left: F64, size: F64) -> Ring {
  right = left + size
  Ring { points: [Point(left, left), Point(right, left), Point(right, right), Point(left, right)] }
}

test "a frame is filled all round its hole" {
  hole = Ring { points: square(0.3, 0.4).points.reversed() }
  frame = cast([square(0.0, 1.0), hole], 1.0)
  expect frame.triangles.size == 8 and frame.rim().size == 8 and frame.pieces().size == 1
  expect frame.triangles.sum(triangle => triangle.area(frame.nodes)).is_near(0.84, 0.0001)
}

test "two shapes that nearly touch stay two pieces" {
  pair = cast([square(0.0, 1.0), square(1.01, 1.0)], 1.0)
  expect pair.pieces() == [[0, 1, 2, 3], [4, 5, 6, 7]]
}
