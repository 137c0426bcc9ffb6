fn stored(store: fn(edit [u8]) -> Size) -> List<u8> {
  var out = List.filled(32, u8(0))
  end = store(edit out)
  copy out[..end]
}

test "whole numbers are written as usual" (drawn: u32) {
  for shift in 0..32 {
    number = (max_numeral - drawn % (max_numeral + 1)) >> shift
    expect stored((edit out) => store_numeral(edit out, 0, numeral(number))) == "{number}".bytes
  }
}

test "millionths are written as their float is" (number: Millionths) {
  for power in 0..15 {
    unit = 10.pow(power)
    for each_number in [number / unit, number / unit * unit, number % unit] {
      expect stored((edit out) => store_millionths(edit out, 0, each_number))
        == "{F64(each_number) / 1e6}".bytes
    }
  }
}

test "numerals in a row are those of each number" {
  first = each(0, 998, 9_500, 99_999, 9_999_000, max_numeral - 2_499)
  expect numerals(first, 2_500) == List.filled_by(2_500, index => numeral(first + index))
}

test "rounded numbers are written as the library writes them" (thousandths: i32, other: F64) {
  half = (F64(thousandths / 2) + 0.5) / 1000.0
  for number in [other, half, half.nextafter(0.0), half.nextafter(1e9), -0.0004, half / 1e6] {
    if not number.abs() < 2e6 { continue }
    expect stored((edit out) => store_rounded(edit out, 0, number) else panic("it's small enough"))
      == (number.round_to(3) + 0.0).without_exponent().bytes
  }
}
