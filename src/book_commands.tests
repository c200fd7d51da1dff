// These tests run the real main on a simulated machine.
import server/scenarios {
  CommandResult, check_all_or_nothing, check_concurrent, read_file, read_file_bytes, run_command,
  write_file,
}
import ./book_tests/helpers {
  ambiguity, anthology, bytes_of, check_not_bound, check_unbound, everyday, forge, ilim, listing,
  mac_names, packed_entry, passed_over, with_book,
}
import ./fixtures { refusal, saved_file }

test "a book lists its poems by their names' bytes, without the hidden ones" with scenarios {
  with_book(() => {
    expect run_command("list a.book -m m.model") == CommandResult { stdout: listing }
  })
}

test "a hidden file or folder is bound if it's given by itself" with scenarios {
  with_book(() => {
    expect run_command("bind -m m.model -o b.book siirler/.taslak siirler/.eski/")
      == CommandResult {}
    expect run_command("list b.book -m m.model")
      == CommandResult { stdout: "2\t.taslak\n2\ta.txt\n" }
  })
}

test "bind says that it passed over a title that begins with dots" with scenarios {
  with_book(() => {
    write_file("gece/a.txt", "a\n")
    write_file("gece/...ve gece.txt", "Ve gece iner\n")
    said = CommandResult { stderr: passed_over("gece", ["...ve gece.txt"]) }
    expect run_command("bind -m m.model -o b.book gece") == said
    expect run_command("list b.book -m m.model") == CommandResult { stdout: "2\ta.txt\n" }

    expect run_command("bind -m m.model -o c.book gece 'gece/...ve gece.txt'") == said
    expect run_command("list c.book -m m.model")
      == CommandResult { stdout: "13\t...ve gece.txt\n2\ta.txt\n" }
  })
}

test "what's passed over takes one line, however long or odd its name" with scenarios {
  with_book(() => {
    long = "uzun/".repeat(250) + ".a"
    for name in [".a\nb", system.decode_file_name(['.', 0xfd]), long] {
      write_file("ek/{name}", "")
    }

    expect run_command("bind -m m.model -o b.book ek")
      == CommandResult { stderr: passed_over("ek", [`.a\x0ab`, `.\x{fd}`, long]) }
  })
}

// Some of these look like a backup, or like the drafts that the program itself leaves.
const folder_names = ["a/", "a.b/", ".a/", "...ve/", "_a/", ".partial-tree-of-a/"]
const file_names = ["x", ".x", "...x.txt", "x~", "-x", "#x#", " x", "x.book", ".x.1.saving~"]

test "each file below a folder is bound, or else bind says just once that it isn't" (
  picks: List<(List<u8>, u8)>,
) with scenarios {
  var paths = Set<Text>()
  for (folders, file) in picks.first_items(8) {
    above = folders.first_items(3).map(pick => folder_names[pick % folder_names.size]).join("")
    paths.add(above + file_names[file % file_names.size])
  }

  paths.add("poem")
  scenarios.run(main, autostart: false, files: [("m", saved_file("v2/blank.model"))], () => {
    for path in paths { write_file("given/{path}", "") }
    outcome = run_command("bind -m m -o book given")
    expect outcome.exit_code == 0

    listed = run_command("list book -m m").stdout.lines().map(line => copy line.trim_prefix("0\t"))
    named = outcome.stderr.lines().filter_map(line => line.split('"').get(1))
    expect outcome.stderr == passed_over("given", named)
    for path in paths {
      times_named = named.count(name => "{path}/".starts_with("{name}/"))
      expect times_named == if listed.has(path) { 0 } else { 1 }
    }
  })
}

test "bind says which name is at fault, and writes nothing" with scenarios {
  with_book(() => {
    write_file("yunus", "")
    write_file("odd/a\tb/c", "")
    write_file(system.decode_file_name(['a', 0xfd]), "")
    write_file("loud/\u{1b}c", "")
    write_file("hidden/.a", "")
    check_not_bound("ek yeni/mani.txt", 2, `the name "mani.txt" would be shared by two poems`)
    check_not_bound(
      "siirler yunus",
      2,
      `the name "yunus" is a folder in another poem's name`,
      everyday.notices(),
    )

    check_not_bound("odd", 2, "the name \"a\tb/c\" has a control character")
    check_not_bound("loud", 2, `the name "\x1bc" has a control character`)
    check_not_bound(system.decode_file_name(['a', 0xfd]), 2, `the name "a\x{fd}" isn't UTF-8`)
    check_not_bound("ek lost", 2, `"lost": no such file or folder`)

    empty = "the book would be empty: neither POEMS nor --from gives it a poem"
    check_not_bound("", 2, empty)
    check_not_bound("hidden", 2, empty, passed_over("hidden", [".a"]))
  })
}

test "a book is little larger than its packed poems and their names" with scenarios {
  with_book(() => {
    var allowed = 64
    for at, line in listing.lines() {
      name = line.cut('\t').1 else panic("each line has a tab")
      folder = if name == "mani.txt" { "ek" } else { "siirler" }
      expect run_command("pack -m m.model {folder}/{name} -o {at}.verse") == CommandResult {}
      allowed += bytes_of("{at}.verse").size + name.size + 16
    }

    expect bytes_of("a.book").size <= allowed
  })
}

test "bind doesn't write over a file" with scenarios {
  with_book(() => {
    before = bytes_of("a.book")
    expect run_command("bind -m m.model -o a.book ek") == refusal(2, `"a.book": it already exists`)
    expect bytes_of("a.book") == before
  })
}

test "whatever fails, a book is whole or absent" with scenarios {
  with_book(() => check_all_or_nothing("bind -m m.model -o b.book siirler"))
}

test "of two binds with one output, only one writes it" with scenarios {
  with_book(
    () => check_concurrent("bind -m m.model -o b.book ek", "bind -m m.model -o b.book yeni")
  )
}

test "read gives one poem, to a new file or to standard output" with scenarios {
  with_book(() => {
    expect run_command("read a.book yunus/ilim.txt -m m.model") == CommandResult { stdout: ilim }
    expect run_command("read a.book boş.txt -m m.model") == CommandResult {}
    expect run_command("read a.book yunus/ilim.txt -m m.model -o back") == CommandResult {}
    expect run_command("read a.book mani.txt -m m.model -o back")
      == refusal(2, `"back": it already exists`)
    expect read_file("back") == ilim

    for name in ["yunus", "lim.txt", "irmak.txt", "./mani.txt", ".taslak"] {
      expect run_command("read a.book {name} -m m.model")
        == refusal(2, "a.book has no poem named \"{name}\"")
    }
  })
}

fn damage_report(stdout: Str = "") -> CommandResult {
  CommandResult { ..refusal(1, "bad.book is damaged, and may have lost poems"), stdout }
}

// Makes bad.book from a.book, by changing a byte where `part` first comes, or where it last does.
// Changing a name loses its poem. "SLB1" begins the header, which has a copy, so that loses none.
fn damage(part: Str, last: Bool = false) {
  var file = bytes_of("a.book")
  at = if last { file.find_last_bytes(part) } else { file.find_bytes(part) }
  file[at else panic("the book has it")] ^= 1
  write_file("bad.book", file)
}

// An entry whose body doesn't unpack.
fn broken_entry(name: Str) -> Entry { Entry { name: name.bytes, body: List.filled(40, u8(0xfe)) } }

test "a damaged book still gives its sound poems" with scenarios {
  with_book(() => {
    damage("mani.txt")
    expect run_command("read bad.book yunus/ilim.txt -m m.model") == CommandResult { stdout: ilim }
    for name in ["mani.txt", "lani.txt", "other"] {
      expect run_command("read bad.book {name} -m m.model") == damage_report()
    }

    expect run_command("list bad.book -m m.model")
      == damage_report(listing.replace("22\tmani.txt\n", ""))
  })
}

test "damage is reported even if no poem is lost" with scenarios {
  with_book(() => {
    damage("SLB1")
    expect run_command("read bad.book other -m m.model") == damage_report()
    expect run_command("list bad.book -m m.model") == damage_report(listing)
  })
}

test "a forged poem that doesn't unpack is damage" with scenarios {
  with_book(() => {
    forge("bad.book", [broken_entry("a"), packed_entry("z", "gül")])
    expect run_command("read bad.book a -m m.model") == damage_report()
    expect run_command("read bad.book z -m m.model") == CommandResult { stdout: "gül" }
    expect run_command("list bad.book -m m.model") == damage_report("4\tz\n")
  })
}

test "a short name of just one poem gives that poem" with scenarios {
  with_book(anthology, () => {
    poem = "İlim ilim bilmektir\r\nİlim kendin bilmektir"
    for at, name in ["ilim", "ilim.txt", "yunus/ilim", "yunus/ilim.txt", "halk/yunus/ilim"] {
      expect run_command("read a.book {name} -m m.model") == CommandResult { stdout: poem }
      expect run_command("read a.book {name} -m m.model -o {at}") == CommandResult {}
      expect read_file("{at}") == poem
    }

    expect run_command("read a.book yunus/gel.txt -m m.model")
      == CommandResult { stdout: "Gel gör beni aşk neyledi\n" }
    for name in ["lim", "yunus", "halk/ilim", "/ilim", "İlim", ""] {
      expect run_command("read a.book '{name}' -m m.model")
        == refusal(2, "a.book has no poem named \"{name}\"")
    }
  })
}

test "a full name gives its own poem, whatever else it fits" with scenarios {
  with_book(anthology, () => {
    expect run_command("read a.book mani.txt -m m.model")
      == CommandResult { stdout: "Şu dağlar olmasaydı\n" }
  })
}

test "a short name of several poems gives their full names, and no poem" with scenarios {
  with_book(anthology, () => {
    expect run_command("read a.book mani -m m.model {each("", "-o back")}")
      == ambiguity("mani", ["halk/mani.txt", "mani.txt"])
    expect read_file("back") is none
  })
}

test "each ambiguous name is given exactly, however long or odd" with scenarios {
  with_book(anthology, () => {
    full_names: List<Text> = [
      "a, \"b\"\\/gel",
      "uzun/".repeat(250) + "gel",
      "\u{200f}\u{10fefd}/gel",
    ]
    for name in full_names { write_file("odd/{system.decode_file_name(name)}", "") }
    expect run_command("bind -m m.model -o b.book odd") == CommandResult {}
    expect run_command("read b.book gel -m m.model") == ambiguity("gel", full_names)
  })
}

test "a name that looks like two poems' gives neither, unless it's exact" with scenarios {
  with_book(mac_names, () => {
    for name in ["gül.txt", "gül", "gu\u{308}l"] {
      expect run_command("read a.book {name} -m m.model")
        == ambiguity(name, ["gu\u{308}l.txt", "halk/gül.txt"])
    }

    expect run_command("read a.book gu\u{308}l.txt -m m.model")
      == CommandResult { stdout: "Gül açtı\n" }
  })
}

test "a letter finds its plain letter and mark, but not its plain letter alone" with scenarios {
  with_book(mac_names, () => {
    expect run_command("read a.book 'İçli çağrı' -m m.model")
      == CommandResult { stdout: "Çağırayım Mevlâm seni\n" }
    expect run_command("read a.book halk/gu\u{308}l.txt -m m.model")
      == CommandResult { stdout: "Gül soldu\n" }
    expect run_command("read a.book 'Icli cagrı' -m m.model")
      == refusal(2, `a.book has no poem named "Icli cagrı"`)
    check_not_bound("--from a.book --drop gül.txt", 2, `--drop: a.book has no poem named "gül.txt"`)
  })
}

test "in a damaged book, a full name that's spelled another way is a short name" with scenarios {
  with_book(mac_names, () => {
    command = "read bad.book halk/gu\u{308}l.txt -m m.model"
    damage("SLB1")
    expect run_command(command) == CommandResult { stdout: "Gül soldu\n" }
    damage("other.txt")
    expect run_command(command) == damage_report()
  })
}

test "a poem is dropped only by its full name" with scenarios {
  with_book(anthology, () => {
    check_not_bound(
      "--from a.book --drop ilim.txt",
      2,
      `--drop: a.book has no poem named "ilim.txt"`,
    )
  })
}

test "a lost poem's name never gives another poem" with scenarios {
  with_book(anthology, () => {
    // The last name in the book is mani.txt, which is also short for halk/mani.txt.
    damage("mani.txt", last: true)
    for name in ["mani.txt", "mani", "gel", "ilim"] {
      expect run_command("read bad.book {name} -m m.model") == damage_report()
    }

    expect run_command("read bad.book halk/mani.txt -m m.model")
      == CommandResult { stdout: "Çiçeği solmasaydı\n" }
  })
}

test "short names work in a damaged book that has lost no poem" with scenarios {
  with_book(anthology, () => {
    damage("SLB1")
    expect run_command("read bad.book bilim -m m.model") == CommandResult { stdout: "Bilim\n" }
    expect run_command("read bad.book gel -m m.model")
      == ambiguity("gel", ["divan/gel.txt", "halk/yunus/gel.txt"])
    expect run_command("read bad.book lim -m m.model") == damage_report()
  })
}

test "a forged poem that doesn't unpack keeps its full and short names" with scenarios {
  with_book(anthology, () => {
    entries = [packed_entry("a/b.txt", "gül"), broken_entry("b.txt"), broken_entry("c.txt")]
    forge("bad.book", entries)
    expect run_command("read bad.book {each("b.txt", "c")} -m m.model") == damage_report()
    expect run_command("read bad.book b -m m.model") == ambiguity("b", ["a/b.txt", "b.txt"])
  })
}

test "unbind writes each poem under its name" with scenarios {
  with_book(() => {
    expect run_command("unbind a.book -m m.model -o out") == CommandResult {}
    check_unbound("out")
    expect read_file("out/mani.txt") == read_file("ek/mani.txt")
    expect run_command("bind -m m.model -o b.book out") == CommandResult {}
    expect bytes_of("b.book") == bytes_of("a.book")
  })
}

test "an odd name comes back exactly" with scenarios {
  with_book(() => {
    // The last is one of the characters that stand for a bad byte in a path.
    odd = each(".taslak", ".Partial-tree-of-a", "-a b", `a\b`, "gu\u{308}l", "\u{10fefd}")
    name = system.decode_file_name(odd)
    write_file(name, ilim)
    expect run_command("bind -m m.model -o b.book -- '{name}'") == CommandResult {}
    expect run_command("list b.book -m m.model") == CommandResult { stdout: "59\t{odd}\n" }
    expect run_command("read -m m.model b.book -- '{name}'") == CommandResult { stdout: ilim }
    expect run_command("unbind b.book -m m.model -o out") == CommandResult {}
    expect read_file("out/{name}") == ilim
  })
}

test "a name that's too long for this disk can still be read and dropped" with scenarios {
  with_book(() => {
    name = "ş".repeat(200)
    forge("mac.book", [packed_entry(name, ilim)])
    expect run_command("read mac.book {name} -m m.model") == CommandResult { stdout: ilim }
    expect run_command("unbind mac.book -m m.model -o out").exit_code == 2
    expect run_command("bind -m m.model -o b.book --from mac.book --drop {name} ek")
      == CommandResult {}
    expect run_command("unbind b.book -m m.model -o out") == CommandResult {}
  })
}

test "unbind writes nothing if the folder exists" with scenarios {
  with_book(() => {
    target = each("yeni", "empty.txt")
    expect run_command("unbind a.book -m m.model -o {target}")
      == refusal(2, "\"{target}\": it already exists")
    expect read_file("yeni/mani.txt") == "Şu dağlar olmasaydı\n" and read_file("empty.txt") == ""
    expect read_file("yeni/Irmak.txt") is none
  })
}

test "unbind writes the sound poems of a damaged book" with scenarios {
  with_book(() => {
    part = each("mani.txt", "SLB1")
    damage(part)
    expect run_command("unbind bad.book -m m.model -o out") == damage_report()
    check_unbound("out")
    expect read_file("out/mani.txt") == if part == "SLB1" { read_file("ek/mani.txt") } else { none }
    expect read_file("out/lani.txt") is none
  })
}

test "a forged name is never written" with scenarios {
  with_book(() => {
    name = each("../x", "/x", "a/../../x", ".git/x")
    forge("bad.book", [packed_entry(name, "a"), packed_entry("z", "gül")])
    expect run_command("unbind bad.book -m m.model -o out") == damage_report()
    expect read_file("out/z") == "gül"
    for path in ["x", "/x", "out/x", "out/.git/x"] { expect read_file(path) is none }
  })
}

test "whatever fails, an unbound folder is whole or absent" with scenarios {
  with_book(() => check_all_or_nothing("unbind a.book -m m.model -o out"))
}

test "of two unbinds with one folder, only one writes it" with scenarios {
  with_book(() => {
    expect run_command("bind -m m.model -o b.book yeni") == CommandResult {}
    check_concurrent("unbind b.book -m m.model -o out", "unbind a.book -m m.model -o out")
  })
}

test "a poem is corrected by dropping it and giving the new file" with scenarios {
  with_book(() => {
    check_not_bound(
      "--from a.book yeni/mani.txt",
      2,
      `the name "mani.txt" would be shared by two poems`,
    )

    changes = "--from a.book --from-model m.model --drop mani.txt --drop boş.txt yeni/mani.txt"
    expect run_command("bind -m n.model -o b.book {changes}") == CommandResult {}
    expect run_command("read b.book yunus/ilim.txt -m n.model") == CommandResult { stdout: ilim }
    expect run_command("read b.book mani.txt -m n.model").stdout == "Şu dağlar olmasaydı\n"
    expect run_command("list b.book -m n.model")
      == CommandResult { stdout: listing.replace("0\tboş.txt\n22", "23") }
    expect run_command("unbind b.book -m m.model -o out")
      == refusal(1, "b.book wasn't bound with this model")
  })
}

test "a book that's moved to another model is the one that its files would give" with scenarios {
  with_book(() => {
    write_file("old.model", saved_file("v1/folk.model"))
    other = each("m.model", "n.model", "old.model")
    expect run_command("bind -m {other} -o moved --from a.book --from-model m.model")
      == CommandResult {}
    expect run_command("bind -m {other} -o fresh ek siirler")
      == CommandResult { stderr: everyday.notices() }
    expect bytes_of("moved") == bytes_of("fresh")
    expect run_command("unbind moved -m {other} -o out") == CommandResult {}
    check_unbound("out")

    expect run_command("bind -m m.model -o back --from moved --from-model {other}")
      == CommandResult {}
    expect bytes_of("back") == bytes_of("a.book")
  })
}

test "bind says which option is at fault, and writes nothing" with scenarios {
  with_book(() => {
    check_not_bound("--drop mani.txt ek", 2, "--drop needs --from")
    check_not_bound("--from-model m.model ek", 2, "--from-model needs --from")
    check_not_bound("--from a.book --drop yunus", 2, `--drop: a.book has no poem named "yunus"`)

    expect run_command("bind -m m.model -o one.book ek") == CommandResult {}
    check_not_bound(
      "--from one.book --drop mani.txt --drop mani.txt",
      2,
      "the book would be empty: neither POEMS nor --from gives it a poem",
    )
  })
}

test "bind takes only one older book" with scenarios {
  with_book(() => {
    expect run_command("bind -m m.model -o one.book yeni") == CommandResult {}
    first = each("a.book", "missing.book")
    check_not_bound("--from {first} --from one.book", 2, "--from was given twice (see --help)")
  })
}

test "a book isn't taken for a poem, whatever its model" with scenarios {
  with_book(() => {
    write_file("raf/alt/siir.txt", saved_file("books/v1.folk.book"))
    write_file(".gizli", bytes_of("a.book"))
    check_not_bound("--from a.book a.book", 2, "a.book is a book, and not a poem")
    check_not_bound("siirler .gizli", 2, ".gizli is a book, and not a poem")
    check_not_bound("siirler raf", 2, `"alt/siir.txt" in raf is a book, and not a poem`)

    book = each("a.book", "raf/alt/siir.txt")
    expect run_command("learn -o new.model ek/mani.txt {book}")
      == refusal(2, "{book} is a book, and not a poem")
    expect read_file_bytes("new.model") is none
  })
}

test "a file is a book only if it begins with a whole and sound header" with scenarios {
  with_book(() => {
    book = bytes_of("a.book")
    write_file("header", book[..26])
    check_not_bound("header", 2, "header is a book, and not a poem")

    var bad_checksum = copy book
    bad_checksum[25] ^= 1
    text = concat(["SLB1 diye başlayan bir şiir de şiirdir,\nkitap değildir\n"])
    write_file("raf/other", each(text, copy book[..25], bad_checksum, ['\n'] + book))
    expect run_command("bind -m m.model -o b.book raf/other") == CommandResult {}
    expect run_command("bind -m m.model -o c.book raf") == CommandResult {}
    expect run_command("learn -o new.model raf/other").exit_code == 0
  })
}

test "a book may still be passed over, packed, or carried over inside another" with scenarios {
  with_book(() => {
    book = bytes_of("a.book")
    write_file("ek/.a.book", book)
    expect run_command("bind -m m.model -o b.book ek")
      == CommandResult { stderr: passed_over("ek", [".a.book"]) }

    expect run_command("pack -m m.model a.book -o packed") == CommandResult {}
    expect run_command("unpack -m m.model packed -o unpacked") == CommandResult {}
    expect bytes_of("unpacked") == book

    forge("outer.book", [packed_entry("inner", book)])
    expect run_command("bind -m n.model -o c.book --from outer.book --from-model m.model")
      == CommandResult {}
    expect run_command("read c.book inner -m n.model -o back") == CommandResult {}
    expect bytes_of("back") == book
  })
}

test "nothing is bound from a damaged book, even if its lost poem is dropped" with scenarios {
  with_book(() => {
    damage(each("mani.txt", "SLB1"))
    arguments = "--from bad.book {each("", "--drop mani.txt")}"
    check_not_bound(arguments, 1, "bad.book is damaged, and may have lost poems")
  })
}

test "the wrong model, or a file that isn't a book, gives only a message" with scenarios {
  with_book(() => {
    for command in ["list _", "read _ mani.txt", "unbind _ -o out", "bind --from _ -o out"] {
      expect run_command(command.replace("_", "a.book -m n.model"))
        == refusal(1, "a.book wasn't bound with this model")
      for other in ["empty.txt", "m.model"] {
        expect run_command(command.replace("_", "{other} -m m.model"))
          == refusal(1, "{other} isn't a book that this version can read")
      }
    }

    // This would be refused if any of those had made a file or a folder.
    expect run_command("unbind a.book -m m.model -o out") == CommandResult {}
  })
}
