// A spec as text. Its lines are the same commands that build it at the prompt.
//
// The grammar says what a text means, and the writer and the reader are each proved against it.
part spec_text/grammar, spec_text/writer, spec_text/reader, proofs/spec_text

import ./comments { Comment, has_inner_line_end }
import ./durations { end_of, length_of }
import ./join_spec { Column, Formula, JoinSpec, Kind, Length, Name, Window, is_word }
import ./typo_leaks { seems_to_leak, shows_leak }

pub type Statement = labels(Name) | key(Name) | add(Name, Formula)

// A statement as it was read. `has_as` is true for an `add` that gave its column's name.
pub data Stated { statement: Statement, has_as: Bool = false }

pub type Line = comment(Comment) | state(Statement)

pub table SyntaxError | message: Str {
  unknown_statement   | "expected labels, key or add"
  bad_labels          | "usage: labels TABLE"
  bad_key             | "usage: key COLUMN"
  bad_add             | "usage: add FEATURE window LENGTH delay DELAY [ends label-OFFSET] [take KIND] [as NAME]"
  bad_name            | "a name can't contain control characters"
  bad_length          | "a window's length is a whole number of s, m, h or d, from 1s to 3700000d"
  bad_delay           | "a delay is a whole number of s, m, h or d, up to 3700000d"
  bad_end             | "a window ends at label, or at an offset from it such as label-2h"
  bad_kind            | "take is newest, count, sum, mean, min or max"
  bad_comment         | "a comment can't contain a line end other than LF, such as a lone CR"
  second_labels       | "the label table was already given"
  second_key          | "the key was already given"
}

pub data BadLine { number: Int, error: SyntaxError, leaks: Bool = false }

// `parsed` has every line that could be read, so that a typo doesn't hide a leak on another line.
pub data Reading { parsed: JoinSpec = JoinSpec {}, bad_lines: List<BadLine> = [] }

// A saved spec, read back, yields the same spec.
pub proof fn reads_back(written: JoinSpec) {
  claim read(write(written)) == Reading { parsed: written }
}

// No comment that's saved is read as a command, or as more than one line.
pub proof fn comments_are_ignored(comment: Comment) {
  claim is_ignored(comment) and is_one_line(comment)
}
