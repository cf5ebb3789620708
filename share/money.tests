test "an amount is read with or without its sign, commas and cents" {
  expect read(each("2400", "2,400", " $2,400.00 ", "2400.0")) == 240_000
  expect read("12.5") == 1_250 and read("12.05") == 1_205
  expect read(each("0.01", ".01", "$.01")) == 1
  expect read("$1,000,000.00") == 100_000_000
}

test "an amount that's out of range, has part of a cent or could be misread is refused" {
  expect read(each("0", "$0.00", "-5", "-$5", "$-5", "1,000,000.01", "9223372036854775807")) is none
  expect read(each("1.005", "1.500", "2,40", "0,500", "2.400,50", "1.-5", "1e3", "1 0")) is none
  expect read(each("", "$", ".", ",", "five")) is none
}

test "any amount reads back as it's written" (cents: Cents) { expect read(dollars(cents)) == cents }

expect dollars(0) == "$0.00" and dollars(123_456_705) == "$1,234,567.05"

test "spare cents go one each to the first payers" {
  expect split_equally(10_000, 3) == some([3_334, 3_333, 3_333])
  expect split_equally(100_002, 4) == some([25_001, 25_001, 25_000, 25_000])
  expect split_equally(2, 2) == some([1, 1])
  expect split_equally(2, each(0, 3)) is none
}
