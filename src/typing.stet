// Watches the bytes that the prompt reads, since it drops or replaces any that aren't UTF-8.
import screen_io { ScreenIo }

pub shared port Keys = KeyLog { add, is_utf8 }

pub data KeyLog { bytes: List<u8> = [] }

fn KeyLog.add(edit self, bytes: [u8]) { @bytes.extend(bytes) }

fn KeyLog.is_utf8(self) -> Bool { @bytes.utf8() is not none }

pub data WatchedScreen {}

pub WatchedScreen is ScreenIo {
  forward size, palette, is_full_screen, hold, release, draw, write, wait_for_resize, suspend

  fn read(self, max_bytes: Size) -> ScreenIo.read {
    outcome = ScreenIo.read(max_bytes)
    if outcome is :bytes(bytes) { Keys.add(bytes) }
    outcome
  }
}
