// What the proofs about reading need: how lines split up again, how an offset that isn't zero is
// spelled, and a half-read spec.
part of spec_text

spec fn as_text(lines: [[u8]]) -> [u8] { lines.flat_map(line => line + "\n") }

proof fn lines_read_back(lines: [[u8]]) {
  require every line in lines { is_one_line(line) }
  claim as_text(lines).line_list() == lines
  decreases lines.size

  if lines.size > 0 {
    lines_read_back(lines[1..])
    prove as_text(lines) == lines[0] + "\n" + as_text(lines[1..])
  }
}

spec fn has_nonzero_digit(word: [u8]) -> Bool {
  any byte in word { '1' <= byte <= '9' }
}

proof fn zeros_are_zero(digits: [u8]) {
  require every byte in digits { byte == '0' }
  claim value_of_digits(digits, 10) == 0
  decreases digits.size

  if digits.size > 0 { zeros_are_zero(digits[..digits.size - 1]) }
}

proof fn length_shows(word: [u8]) {
  claim if (length_of(word) else 0) != 0 { has_nonzero_digit(word) }
  claim if (length_of(word) else 0) < 0 { word.starts_with("-") }

  if length_of(word) is not none and not has_nonzero_digit(word) {
    count = word[..word.size - 1]
    zeros_are_zero(count[Int(count.starts_with("-") or count.starts_with("+"))..])
  }
}

proof fn late_end_shows(word: [u8]) {
  claim if (end_of(word) else 0) > 0 { word.starts_with("label+") and has_nonzero_digit(word) }

  if word.size >= 7 { length_shows(word[6..]) }
}
