// What the proof that a spec reads back needs: how lines split up again, and a half-read spec.
part of spec_text

spec fn as_text(lines: [[u8]]) -> [u8] { lines.flat_map(line => line + "\n") }

proof fn lines_read_back(lines: [[u8]]) {
  require every line in lines { is_one_line(line) }
  claim as_text(lines).line_list() == lines
  decreases lines.size

  if lines.size > 0 {
    lines_read_back(lines[1..])
    prove as_text(lines) == lines[0] + "\n" + as_text(lines[1..])
  }
}

// `start` has just the first `count` statements of `whole`.
spec fn is_start_of(start: JoinSpec, whole: JoinSpec, count: Int) -> Bool {
  key_at = Int(whole.labels is not none)
  features_at = key_at + Int(whole.key is not none)
  count <= features_at + whole.features.size
    and start.labels == (if count > 0 { whole.labels } else { none })
    and start.key == (if count > key_at { whole.key } else { none })
    and start.features == whole.features[..max(count - features_at, 0)]
}
