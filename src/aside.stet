// Unsaved work that's been set aside in private files, which outlast the session.
import codec
import io
import ./output

pub table Kind | notice: Str {
  draft        | "the draft wasn't mended; what you wrote is in"
  spec         | "the spec wasn't saved; it is in"
}

pub data Work { kind: Kind, text: Text }

pub type Aside { files: List<(Work, Path)> = [] }

pub fn Aside.new() -> Aside { Aside {} }

// Returns the lines that say where the work is, or else give its text. Work that's already been set
// aside stays in the file that it has.
pub fn Aside.put(edit self, work: Work) -> List<Text> {
  path = @write(work) catch e {
    heading = "error: the {work.kind.name} couldn't be kept, so here it is: {e.unquoted()}"
    return [heading] + work.text.lines().map(line => "error: | {line}")
  }

  ["error: {work.kind.notice} {path}"]
}

fn Aside.write(edit self, work: Work) -> Path {
  if @files.first_where(((held, _)) => held == work) is some((_, path)) { return path }
  path: Path = "{io.temp_folder()}/joinspec-{work.kind.name}-{codec.hex(Random.bytes(8))}.join"
  io.save_private(path, work.text)
  @files.push((work, path))
  path
}

// For when the shell carries on after all.
pub fn Aside.remove_files(edit self) {
  for (_, path) in replace(edit @files, []) {
    io.remove(path, durable: false) catch e {
      output.warn("a copy of your work was left behind: {e.unquoted()}")
    }
  }
}
