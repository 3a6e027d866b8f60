import ./pasting

test "fractions, decimals and signs are read" {
  expect parse(each("3/2", "+3/2", "1.5", "1.50")) == Half { twice: 3 }
  expect parse(each("-1/2", "-0.5")) == Half { twice: -1 }
  expect parse(each("2", "4/2", "2.0")) == Half { twice: 4 }
  expect parse(each("0", "-0")) == Half { twice: 0 }
}

test "anything but a multiple of a half is refused" {
  expect parse(each("1/3", "0.25", "0.55", "0.05", "1/0", "1.5/2")) is none
  expect parse(each("", "-", "/2", "1.", "--1", "-+1", "++1", "one", "1 ")) is none
  expect parse(each(".", "-.", ".25", ".5.5", ".5/2", "−−1", "−+1")) is none
}

test "a number may be as large as a billion" {
  expect parse("-1000000000") == Half { twice: -2_000_000_000 }
  expect parse(each("1000000000.5", "2000000001/2", "9223372036854775807", "9".repeat(30))) is none
}

expect "{Half { twice: -3 }} {Half { twice: -4 }}" == "-3/2 -2"

test "what's printed reads back" (number: Half) { expect parse("{number}") == number }

test "a number may be written as it is in a coefficient" {
  expect parse(each("-.5", "−1/2")) == Half { twice: -1 }
}

test "just three characters are a minus" {
  for code in 0..=0xffff {
    char = Char.of(u32(code)) else continue
    expect (parse("{char}1") == Half { twice: -2 }) == pasting.minuses.contains("{char}")
  }
}
