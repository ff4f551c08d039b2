// The version of the app that an account runs.

// Versions compare part by part, so 5.10 is newer than 5.9.
pub data Version { major: u32, minor: u32 = 0, patch: u32 = 0 }
pub Version is Ordered

pub Version is Shown {
  fn text(self) -> Text { "{@major}.{@minor}.{@patch}" }
}

pub Version is FromText {
  misfit = "must be a version such as 5, 5.10 or 5.10.2"

  fn read(text: Str) -> Version? {
    var parts = List<u32>()
    for part in text.split('.') { parts.push(try u32.of(try part.to_u64())) }

    match parts {
      [major] => Version { major }
      [major, minor] => Version { major, minor }
      [major, minor, patch] => Version { major, minor, patch }
      else => none
    }
  }
}

expect Version.read("5.10") == Version { major: 5, minor: 10 }
expect Version { major: 5, minor: 9, patch: 7 } < Version { major: 5, minor: 10 }

expect Version.read(each("", "5.", ".5", "1.2.3.4", "v5", "-1", "+1", "5.1-beta", "4294967296"))
  is none

test "a version reads back" (version: Version) { expect Version.read("{version}") == version }
