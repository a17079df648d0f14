// The file that the spec is saved in. A save doesn't overwrite what someone else has put there.
import io
import ./join_spec { JoinSpec }
import ./spec_text
import ./wording { Refusal }
import ./workbench { Workbench }

// `text` is what the file held when it was last read or saved, or none if it was missing.
pub type SpecFile { pub readonly path: Path, pub readonly text: Text? }

// The empty spec needs no file.
pub spec fn is_in_file(wanted: JoinSpec, file: SpecFile) -> Bool {
  wanted == JoinSpec {}
    or (file.text is some(text)
      and (spec_text.spells(text, wanted) or spec_text.is_spec_of(wanted, text)))
}

pub fn SpecFile.open(path: Path) -> SpecFile {
  text = io.read_text(path) catch e {
    if e.reason is :missing { return SpecFile { path, text: none } }
    fail Refusal.of(e.unquoted())
  }

  SpecFile { path, text }
}

// This takes a Workbench, so that only an accepted spec can be saved.
pub fn SpecFile.save(edit self, bench: Workbench, overwrites: Bool) {
  claim if succeeds {
    @text is some(saved) and spec_text.spells(saved, bench.accepted)
  }

  claim if succeeds { io.update returned _ } else { @text == old @text }

  text = spec_text.write(bench.accepted)
  io.update(@path, found => {
    // A save that reported a failure may still have replaced the file, so `text` is ours too.
    if found is some(bytes) and not overwrites and bytes != text.bytes and not @last_held(bytes) {
      fail Refusal.of("{@path} has changed since it was read; save force overwrites it")
    }

    copy text.bytes
  }) catch io.Error(e) {
    fail Refusal.of("the save failed: {e.unquoted()}")
  }

  @text = text
}

fn SpecFile.last_held(self, bytes: [u8]) -> Bool { @text is some(text) and text.bytes == bytes }
