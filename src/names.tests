import unicode

test "a name may be any path that bind could find" {
  expect fault(each("a", "yunus/ilim.txt", "boş şiir", ".taslak", "...", "a..b/c.", "-", `..\a`))
    is none
  expect fault("ş".repeat(255)) is none
  expect fault("a/".repeat(2047) + "ab") is none
}

test "a name is UTF-8, and has no control character" {
  expect fault(['a', 0xfd]) == :not_utf8
  expect fault(each("a\tb", "a\n/b", "\u{0}", "\u{1b}[2J", "\u{7f}", "a\u{85}")) == :has_control
}

test "a name can't leave its folder, hide in it, or be too long for a file" {
  leaving: List<Text> = ["", ".", "..", "/", "/a", "a/", "a//b", "./a", "../a", "a/../../b", "a/.."]
  hiding: List<Text> = [".git/config", "a/.b", "a/.b/c"]
  too_long: List<Text> = ["a".repeat(256), "a/".repeat(2048) + "a"]
  expect fault(each(leaving + hiding + too_long)) == :not_a_path
}

// A hyphen sorts just before a slash, and a zero just after it.
fn name_of(picks: [u8]) -> List<u8> { picks.first_items(3).map(pick => "-/0"[pick % 3]) }

test "a clash is found just where comparing every pair finds one" (picks: List<List<u8>>) {
  sorted = picks.map(some_picks => name_of(some_picks)).sorted()
  for at, name in sorted {
    expected: Fault? = if sorted.count(other => other == name) > 1 {
      :repeated
    } else if sorted.any(other => other.starts_with(name + ['/'])) {
      :is_folder
    } else {
      none
    }

    expect clash(sorted, at) == expected
  }
}

test "a short name leaves off leading folders, the final .txt, or both" {
  name = "halk/yunus/ilim.txt"
  for short in ["ilim", "ilim.txt", "yunus/ilim", "yunus/ilim.txt", "halk/yunus/ilim"] {
    expect is_short_for(short, name)
  }

  for other in ["lim", "yunus", "halk/ilim", "/ilim", "İlim", "", "ilim.", ".txt", "/{name}"] {
    expect not is_short_for(other, name)
  }
}

test "only one .txt is left off, and only if something remains" {
  expect is_short_for("a.txt", "a.txt.txt") and not is_short_for("a", "a.txt.txt")
  expect not is_short_for("a", each("a.TXT", "a.md", "a.txt/b", "atxt"))
  expect not is_short_for("a.txt", "b/a")
  expect not is_short_for("", ".txt")
}

// Lists a name and its short names, by leaving off one folder after another.
fn ways_to_write(name: Str) -> List<Text> {
  parts = name.split('/').list()
  var ways = List<Text>()
  for left_off in 0..parts.size {
    rest = parts[left_off..].join("/")
    ways.push(rest)
    ways.push(rest.trim_suffix(".txt"))
  }

  ways.filter(way => way != "")
}

test "of all the stretches of a name, just its short names fit it" (picks: List<u8>) {
  pieces = ["a", "b", "/", ".txt"]
  name = picks.first_items(8).map(pick => pieces[pick % 4]).join("")
  ways = ways_to_write(name)
  for start in 0..=name.size {
    for end in start..=name.size {
      expect is_short_for(name[start..end], name) == ways.has(name[start..end])
    }
  }
}

test "just the Turkish letters with marks are taken apart, as Unicode does it" {
  for code in 0..=0x10ffff {
    letter = "{Char.of(u32(code)) else continue}"
    expected = if "çğöşüâîûÇĞÖŞÜÂÎÛİ".contains(letter) { unicode.nfd(letter) } else { letter }
    expect decomposed(letter) == expected.bytes
  }

  expect decomposed(['a', 0xc3]) == ['a', 0xc3]
}

expect without_folders("ek/yeni/mani.txt") == "mani.txt" and without_folders("mani") == "mani"
expect is_hidden("a/.b") and is_hidden(".a") and not is_hidden("a.b")
