fn number(text: Str) -> Number { read(text) else panic("{text} is a number") }

test "a number is written plainly, however it was spelled" {
  (text, plain) = each(
    ("+09.50", "9.5"),
    (".5", "0.5"),
    ("5.", "5"),
    ("-1.5e-05", "-0.000015"),
    ("-12E+2", "-1200"),
    ("1200.e-002", "12"),
    ("-0.0", "0"),
    ("-0e999", "0"),
    ("100.00", "100"),
  )

  expect write(number(text)) == plain
}

expect read(each("", " 1", "1 ", ".", "-", "+.", "--1", "-+1", "1.-2", "1.2.3", "1,000")) is none
expect read(each("e1", ".e1", "1e", "1e+", "1e--1", "1e1000", "1e0001", "1e1.0", "1e1e1")) is none
expect read(each("NaN", "inf", "0x10", "1_000", "１", "1e 1")) is none

test "there's no limit on the digits" {
  nines = "9".repeat(6000)
  expect write(number("{nines}.{nines}").plus(number("0.{"0".repeat(5999)}1")))
    == "1{"0".repeat(6000)}"
  expect write(number("1e999").plus(number("1e-999"))) == "1{"0".repeat(999)}.{"0".repeat(998)}1"
}

test "a mean is rounded once, to six places, with halves away from zero" {
  (sum, count, rounded) = each(
    ("20", 3, "6.666667"),
    ("0.000005", 2, "0.000003"),
    ("-0.000005", 2, "-0.000003"),
    ("0.00000049999999999999999999", 1, "0"),
    ("-4e-7", 2, "0"),
    ("1e20", 8, "12500000000000000000"),
  )

  expect write(mean(number(sum), count)) == rounded
}

type Exponent = Int where -9 <= it <= 9

test "sums and comparisons match those of billionths" (a: (i32, Exponent), b: (i32, Exponent)) {
  (first, second) = (number("{a.0}e{a.1}"), number("{b.0}e{b.1}"))
  [left, right] = [a, b].map(((units, power)) => i128(units) * i128(10.pow(power + 9)))
    else panic("there are two")
  expect write(first.plus(second)) == write(number("{left + right}e-9"))
  expect first.is_below(second) == (left < right)
}
