fn written(points: [Point]) -> List<u8> {
  var output = List<u8>()
  write(points, edit output)
  output
}

fn read_all(bytes: [u8], count: Size) -> List<Point> {
  var input = cursor.new(bytes)
  points = read(edit input, count)
  expect input.is_at_end()
  points
}

test "the format, worked by hand" {
  // The changes are 15, 0 and -1, and then 1, 100 and 0.
  expect written([vec3(1.5, 0, -0.1), vec3(1.6, 10, -0.1)]) == [1, 30, 0, 1, 2, 0xc8, 1, 0]
  expect written([vec3(1e300, 0, 0)])[0] == as_floats
}

test "decimals read back exactly, and are stored as decimals" (
  numbers: List<(i32, i32, i32)>,
  places: Places,
) {
  decimal_points = numbers.map(((x, y, z)) => {
    vec3(F64.from_decimal(x, -places), F64.from_decimal(y, -places), F64.from_decimal(z, -places))
  })

  expect read_all(written(decimal_points), numbers.size) == decimal_points
  expect written(decimal_points)[0] <= places
}

test "any finite numbers read back exactly" (numbers: List<(F64, F64, u64)>) {
  points = numbers.map(((x, y, z)) => vec3(x, y, F64.from_bits(z))).filter(p => p.is_finite())
  expect read_all(written(points), points.size) == points
}

test "the widest change between decimals reads back" {
  points: List<Point> = [vec3(F64(max_digits), 0, 0), vec3(F64(-max_digits), 0, 0)]
  expect written(points)[0] == 0 and read_all(written(points), 2) == points
}

test "an unknown form, a number that isn't finite and a decimal that's too long are refused" {
  expect read_all([16, 0, 0, 0], 1) fails BadPositions {}
  expect read_all(List.filled(25, u8(0xff)), 1) fails BadPositions {}
  expect read_all([0, 0, 0] + List.filled(8, u8(0xff)) + [0x7f], 1) fails BadPositions {}
}
