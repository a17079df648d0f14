// What the proof of the guess needs: how an offset that isn't zero is spelled.
part of typo_leaks

spec fn has_nonzero_digit(word: [u8]) -> Bool {
  any byte in word { '1' <= byte <= '9' }
}

proof fn zeros_are_zero(digits: [u8]) {
  require every byte in digits { byte == '0' }
  claim value_of_digits(digits, 10) == 0
  decreases digits.size

  if digits.size > 0 { zeros_are_zero(digits[..digits.size - 1]) }
}

spec fn is_offset_shown(word: [u8]) -> Bool {
  (if (length_of(word) else 0) < 0 {
    word.starts_with("-") and has_nonzero_digit(word)
  } else {
    true
  })
    and if (end_of(word) else 0) > 0 {
      word.starts_with("label+") and has_nonzero_digit(word)
    } else {
      true
    }
}

proof fn length_shows(word: [u8]) {
  claim if (length_of(word) else 0) != 0 { has_nonzero_digit(word) }
  claim if (length_of(word) else 0) < 0 { word.starts_with("-") }

  if length_of(word) is not none and not has_nonzero_digit(word) {
    count = word[..word.size - 1]
    zeros_are_zero(count[Int(count.starts_with("-") or count.starts_with("+"))..])
  }
}

proof fn late_end_shows(word: [u8]) {
  claim if (end_of(word) else 0) > 0 { word.starts_with("label+") and has_nonzero_digit(word) }

  if word.size >= 7 { length_shows(word[6..]) }
}
