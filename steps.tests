import ./tests/samples { every_half }

fn stepped_up(bits: u16) -> u16 { up(F16.from_bits(bits)).bits() }
fn stepped_down(bits: u16) -> u16 { down(F16.from_bits(bits)).bits() }

test stepped_up {
  0x0000 => 0x0001  // Either zero goes to the smallest subnormal.
  0x8000 => 0x0001
  0x8001 => 0x0000
  0x03ff => 0x0400  // The largest subnormal goes to the smallest normal number.
  0x3bff => 0x3c00
  0xbc00 => 0xbbff
  0x7bff => 0x7c00  // 65,504 goes to infinity, which stays.
  0x7c00 => 0x7c00
  0xfc00 => 0xfbff
}

test stepped_down {
  0x0000 => 0x8001
  0x8000 => 0x8001
  0x0001 => 0x0000
  0x0400 => 0x03ff
  0x3c00 => 0x3bff
  0xbbff => 0xbc00
  0xfbff => 0xfc00
  0xfc00 => 0xfc00
  0x7c00 => 0x7bff
}

test "every half float steps to its neighbour in a sorted list of them all" {
  var numbers = List<F16>()
  for x in every_half() {
    if x.to_f32().is_nan() {
      expect up(x) == x and down(x) == x
    } else if x.bits() != 0x8000 {  // The table above has the negative zero.
      numbers.push(x)
    }
  }

  numbers.sort_by(x => x.to_f32())
  for at, x in numbers {
    expect up(x) == numbers[min(at + 1, numbers.size - 1)]
    expect down(x) == numbers[max(at - 1, 0)]
  }
}
