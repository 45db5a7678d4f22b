fn at_second(seconds: Int) -> FileTime { FileTime.from_seconds(seconds) }

fn opened() -> Version {
  Version {
    device: 1,
    inode: 2,
    links: 1,
    size: 100,
    modified: at_second(5),
    changed: at_second(5),
    mode: 0o644,
    user: 0,
    group: 0,
  }
}

test "a file that's being replaced isn't taken for one that was edited" {
  edited = Version { ..opened(), changed: at_second(6) }
  expect edited.is_still(opened()) and not edited.has_bytes_of(opened())

  replaced = Version { ..edited, links: 0 }
  expect not replaced.is_still(opened()) and replaced.has_bytes_of(opened())
}

test "an edit is seen in a file that had no name to begin with" {
  unnamed = Version { ..opened(), links: 0 }
  expect unnamed.has_bytes_of(unnamed)
  expect not Version { ..unnamed, changed: at_second(6) }.has_bytes_of(unnamed)
}
