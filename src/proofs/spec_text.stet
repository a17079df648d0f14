// How text that's built from words and lines splits up again.
part of spec_text

proof fn one_word(word: [u8]) {
  require is_word(word)
  claim word.word_list() == [word]
}

proof fn first_word(word: [u8], rest: [u8]) {
  require is_word(word)
  claim (word + " " + rest).word_list() == [word] + rest.word_list()

  spec whole = word + " " + rest
  prove whole.word_start(0) == 0
  prove whole[word.size] == ' '
  prove whole.word_end(1) == word.size
  prove whole[word.size..] == " " + rest
  leading_space(rest)
}

proof fn leading_space(rest: [u8]) {
  claim (" " + rest).word_list() == rest.word_list()

  spec whole = " " + rest
  spec start = rest.word_start(0)
  prove every i in 0..rest.size { whole[i + 1] == rest[i] }
  prove whole.word_start(0) == start + 1
  if start < rest.size {
    spec end = rest.word_end(start + 1)
    prove whole.word_end(start + 2) == end + 1
    prove whole[start + 1..end + 1] == rest[start..end] and whole[end + 1..] == rest[end..]
  }
}

spec fn as_text(lines: [[u8]]) -> [u8] { lines.flat_map(line => line + "\n") }

proof fn lines_read_back(lines: [[u8]]) {
  require every line in lines { is_one_line(line) }
  claim as_text(lines).line_list() == lines
  decreases lines.size

  if lines.size > 0 {
    lines_read_back(lines[1..])
    prove as_text(lines) == lines[0] + "\n" + as_text(lines[1..])
    prove as_text(lines).find_or_end('\n') == lines[0].size
  }
}

proof fn words_read_back(words: [[u8]]) {
  require every word in words { is_word(word) }
  claim words.join(" ").word_list() == words
  claim is_one_line(words.join(" "))
  decreases words.size

  if words.size == 1 { one_word(words[0]) }
  if words.size > 1 {
    words_read_back(words[1..])
    prove words.join(" ") == words[0] + " " + words[1..].join(" ")
    first_word(words[0], words[1..].join(" "))
  }
}

// `start` has just the first `count` statements of `whole`.
spec fn is_start_of(start: JoinSpec, whole: JoinSpec, count: Int) -> Bool {
  key_at = Int(whole.labels is not none)
  features_at = key_at + Int(whole.key is not none)
  count <= features_at + whole.features.size
    and start.labels == (if count > 0 { whole.labels } else { none })
    and start.key == (if count > key_at { whole.key } else { none })
    and start.features == whole.features[..max(count - features_at, 0)]
}
