// Prints the shell's replies, refusals and warnings. Names and values come from files, so control
// characters are replaced here, before they can reach the terminal.
import io
import printf

pub fn print_line(line: Str) { Console.print(printf.replace_control_chars(line)) }

pub fn print_lines(text: Str) {
  for line in text.lines() { print_line(line) }
}

// These go to standard error, after any replies that are still buffered.
pub fn print_errors(lines: [Text]) {
  claim before io.print_error(line) {
    every byte in line.bytes { byte >= ' ' and byte != 127 }
  }

  claim every line in lines { io.print_error(printf.replace_control_chars(line)) called }

  if lines.is_empty() { return }
  _ = Stdout.flush()
  for line in lines { io.print_error(printf.replace_control_chars(line)) }
}

pub fn warn(text: Str) {
  io.print_error(printf.replace_control_chars("warning: {text}"))
}
