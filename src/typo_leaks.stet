// Guesses whether a line that can't be read would have leaked, so that a typo doesn't hide a leak.
part proofs/typo_leaks

import ./durations { end_of, length_of }

// Going by its words alone, the line's window ends after the label time. The rest may be mistyped.
pub spec fn seems_to_leak(words: [[u8]]) -> Bool {
  words.first() == "add" and any at in 1..words.size { is_late_at(words, at) }
}

// The word is a late end, or a negative delay that only `take` or `as` follows.
spec fn is_late_at(words: [[u8]], at: Int) -> Bool {
  if not (0 < at < words.size) { return false }
  is_last = at + 1 == words.size or words[at + 1] == "take" or words[at + 1] == "as"
  (words[at - 1] == "ends" and (end_of(words[at]) else 0) > 0)
    or (words[at - 1] == "delay" and (length_of(words[at]) else 0) < 0 and is_last)
}

// For a line that can't be read. It leaks if it has an end such as label+2h, or else a negative
// delay with no end after it. The unit is left unread, since that may be the typo.
pub fn shows_leak(line: Str) -> Bool {
  claim if seems_to_leak(line.word_list()) { result }

  words = line.words().list()
  prove every word in line.word_list() { is_offset_shown(word) } by {
    length_shows(word)
    late_end_shows(word)
  }

  if words.any(word => is_nonzero_after(word, "label+")) { return true }

  // An `ends` that comes after `take` or `as` doesn't count, since it may be the column's name.
  var has_end = false
  for at in reverse 1..words.size {
    invariant if has_end {
      at < words.size and words[at] != "take" and words[at] != "as"
    }

    if words[at] == "ends" { has_end = true }
    if words[at] == "take" or words[at] == "as" { has_end = false }
    if words[at - 1] == "delay" and is_nonzero_after(words[at], "-") and not has_end { return true }
  }

  false
}

fn is_nonzero_after(word: Str, sign: Str) -> Bool {
  claim result == (word.starts_with(sign) and has_nonzero_digit(word))

  word.starts_with(sign) and word.bytes.any(byte => byte is '1'..='9')
}
