import unicode

fn fits(short: [u8], full_name: [u8]) -> Bool { ShortName(short).fits(full_name) }

test "a short name leaves off leading folders, the final .txt, or both" {
  name = "halk/yunus/ilim.txt"
  for short in ["ilim", "ilim.txt", "yunus/ilim", "yunus/ilim.txt", "halk/yunus/ilim"] {
    expect fits(short, name)
  }

  for other in ["lim", "yunus", "halk/ilim", "/ilim", "İlim", "", "ilim.", ".txt", "/{name}"] {
    expect not fits(other, name)
  }
}

test "only one .txt is left off, and only if something remains" {
  expect fits("a.txt", "a.txt.txt") and not fits("a", "a.txt.txt")
  expect not fits("a", each("a.TXT", "a.md", "a.txt/b", "atxt"))
  expect not fits("a.txt", "b/a")
  expect not fits("", ".txt")
}

// Lists a name and its short names, by leaving off one folder after another.
pub fn ways_to_write(name: Str) -> List<Text> {
  parts = name.split('/').list()
  var ways = List<Text>()
  for left_off in 0..parts.size {
    rest = parts[left_off..].join("/")
    ways.push(rest)
    ways.push(rest.trim_suffix(".txt"))
  }

  ways.filter(way => way != "")
}

test "of all the stretches of a name, just its short names fit it" (picks: List<u8>) {
  pieces = ["a", "b", "/", ".txt"]
  name = picks.first_items(8).map(pick => pieces[pick % 4]).join("")
  ways = ways_to_write(name)
  for start in 0..=name.size {
    for end in start..=name.size {
      expect fits(name[start..end], name) == ways.has(name[start..end])
    }
  }
}

test "just the Turkish letters with marks are taken apart, as Unicode does it" {
  for code in 0..=0x10ffff {
    letter = "{Char.of(u32(code)) else continue}"
    expected = if "çğöşüâîûÇĞÖŞÜÂÎÛİ".contains(letter) { unicode.nfd(letter) } else { letter }
    expect decomposed(letter) == expected.bytes
  }

  expect decomposed(['a', 0xc3]) == ['a', 0xc3]
}
