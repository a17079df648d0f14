// Exact decimal numbers, with as many digits as they need.
import big { Integer, Nat }
import system

// Stands for `units` times ten to the power `exponent`.
pub data Number { units: Integer, exponent: Int }

// Claims measure a number in the finest unit that there is, so that its value is a whole number.
pub spec fn Number.value(self) -> Int {
  opaque
  @units.value() * unit(@exponent)
}

pub spec fn unit(exponent: Int) -> Int {
  opaque

  claim result > 0

  big.power(10, exponent - Int.min_value())
}

pub fn Number.of(whole: Int) -> Number {
  claim result.units.value() == whole and result.exponent == 0

  Number { units: Integer.from_int(whole), exponent: 0 }
}

// Reads a number such as -1.5e-05.
pub fn read(text: Str) -> Number? {
  (is_negative, unsigned) = read_sign(text)
  mark = unsigned.find_in(exponent_marks) else unsigned.size
  power = if mark < unsigned.size { try read_exponent(unsigned[mark + 1..]) } else { 0 }
  (whole, after_point) = unsigned[..mark].cut('.')
  fraction = after_point else ""
  if whole.is_empty() and fraction.is_empty() { return none }
  exponent = power - fraction.size
  zeros = padding[..exponent.floor_mod(padding.size)]
  magnitude = try Nat.parse_decimal("{whole}{fraction}{zeros}", system.no_limit)
  Number {
    units: Integer.from_sign_and_magnitude(is_negative, magnitude),
    exponent: exponent - zeros.size,
  }
}

// Exponents are kept to multiples of this size, since numbers that share one are quicker to add.
const padding = "000000"

const exponent_marks = ascii_set("eE")

// Returns true for a minus, and the text after any sign.
fn read_sign(text: Str) -> (Bool, Str) {
  if text.strip_prefix("-") is some(rest) { (true, rest) } else { (false, text.trim_prefix("+")) }
}

fn read_exponent(text: Str) -> Int? {
  (_, digits) = read_sign(text)
  if digits.size <= 3 { text.to_int() } else { none }
}

// Has no exponent, plus sign or needless zeros.
pub fn write(number: Number) -> Text {
  places = max(-number.exponent, 0)
  digits = number.units_at(-places).magnitude.decimal().pad_start(places + 1, '0')
  whole = digits[..digits.size - places]
  fraction = digits[digits.size - places..].trim_end_chars("0")
  sign = if number.units.negative { "-" } else { "" }
  if fraction.is_empty() { "{sign}{whole}" } else { "{sign}{whole}.{fraction}" }
}

// Numbers of the same shape have the same exponent, and about as many digits.
pub fn Number.shape(self) -> (Int, Int) { (@exponent, @units.magnitude.limbs.size) }

pub fn Number.plus(self, other: Number) -> Number {
  claim result.value() == @value() + other.value()

  if @exponent == other.exponent {
    return Number { units: @units.add(other.units), exponent: @exponent }
  }

  exponent = min(@exponent, other.exponent)
  Number { units: @units_at(exponent).add(other.units_at(exponent)), exponent }
}

pub fn Number.is_below(self, other: Number) -> Bool {
  claim result == (@value() < other.value())

  if @exponent == other.exponent { return @units.compare(other.units) < 0 }
  exponent = min(@exponent, other.exponent)
  @units_at(exponent).compare(other.units_at(exponent)) < 0
}

const mean_places = 6

// It's the nearest whole number of millionths, with halves rounded away from zero.
pub spec fn is_mean(mean: Number, sum: Int, count: Int) -> Bool {
  mean.exponent == -6
    and big.is_rounded_quotient(mean.units.value(), sum, count * unit(-6), :half_up)
}

pub fn mean(sum: Number, count: Int) -> Number {
  require count > 0
  claim is_mean(result, sum.value(), count)

  exponent = min(sum.exponent, -mean_places)
  divisor = Number { units: Integer.from_int(count), exponent: -mean_places }.units_at(exponent)
  units = sum.units_at(exponent).div_rounded(divisor, :half_up) else panic("the count isn't 0")
  Number { units, exponent: -mean_places }
}

// Returns the units that the number has if it's given this exponent, which is at most its own.
fn Number.units_at(self, exponent: Int) -> Integer {
  require exponent <= @exponent
  claim result.value() * unit(exponent) == @value()

  proof big.exponents_add(10, @exponent - exponent, exponent - Int.min_value())
  @units.mul(Integer.from_int(10).pow(@exponent - exponent))
}
