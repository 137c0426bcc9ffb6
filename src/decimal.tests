fn stored(store: fn(edit [u8]) -> Size) -> List<u8> {
  var out = List.filled(max_size, u8(0))
  end = store(edit out)
  copy out[..end]
}

test "whole numbers are written as usual" (number: u32) {
  for shift in 0..32 {
    expect stored((edit out) => store_whole(edit out, 0, number >> shift))
      == "{number >> shift}".bytes
  }
}

test "millionths are written as their float is" (number: Millionths) {
  for power in 0..15 {
    unit = 10.pow(power)
    for each_number in [number / unit, number / unit * unit, number % unit] {
      expect stored((edit out) => store_millionths(edit out, 0, each_number))
        == "{F64(each_number) / 1e6}".bytes
    }
  }
}
