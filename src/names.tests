test "a name may be any path that bind could find" {
  expect fault(each("a", "yunus/ilim.txt", "boş şiir", ".taslak", "...", "a..b/c.", "-", `..\a`))
    is none
  expect fault("ş".repeat(255)) is none
  expect fault("a/".repeat(2047) + "ab") is none
}

test "a name is UTF-8, and has no control character" {
  expect fault(['a', 0xfd]) == :not_utf8
  expect fault(each("a\tb", "a\n/b", "\u{0}", "\u{1b}[2J", "\u{7f}", "a\u{85}")) == :has_control
}

test "a name can't leave its folder, hide in it, or be too long for a file" {
  leaving: List<Text> = ["", ".", "..", "/", "/a", "a/", "a//b", "./a", "../a", "a/../../b", "a/.."]
  hiding: List<Text> = [".git/config", "a/.b", "a/.b/c"]
  too_long: List<Text> = ["a".repeat(256), "a/".repeat(2048) + "a"]
  expect fault(each(leaving + hiding + too_long)) == :not_a_path
}

// A hyphen sorts just before a slash, and a zero just after it.
fn name_of(picks: [u8]) -> List<u8> { picks.first_items(3).map(pick => "-/0"[pick % 3]) }

test "a clash is found just where comparing every pair finds one" (picks: List<List<u8>>) {
  sorted = picks.map(some_picks => name_of(some_picks)).sorted()
  for at, name in sorted {
    expected: Fault? = if sorted.count(other => other == name) > 1 {
      :repeated
    } else if sorted.any(other => other.starts_with(name + ['/'])) {
      :is_folder
    } else {
      none
    }

    expect clash(sorted, at) == expected
  }
}

expect without_folders("ek/yeni/mani.txt") == "mani.txt" and without_folders("mani") == "mani"
expect is_hidden("a/.b") and is_hidden(".a") and not is_hidden("a.b")
