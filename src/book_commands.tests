// These tests run the real main on a simulated machine.
import server/scenarios {
  CommandResult, check_all_or_nothing, check_concurrent, read_file, run_command, write_file,
}
import ./fixtures { refusal }
import ./book_tests/helpers {
  ambiguity, anthology, bytes_of, check_not_bound, check_unbound, forge, ilim, listing, mac_names,
  packed_entry, with_book,
}

test "read gives one poem, to a new file or to standard output" with scenarios {
  with_book(() => {
    expect run_command("read a.book yunus/ilim.txt -m m.model") == CommandResult { stdout: ilim }
    expect run_command("read a.book boş.txt -m m.model") == CommandResult {}
    expect run_command("read a.book yunus/ilim.txt -m m.model -o back") == CommandResult {}
    expect run_command("read a.book mani.txt -m m.model -o back")
      == refusal(2, `"back": it already exists`)
    expect read_file("back") == ilim

    for name in ["yunus", "lim.txt", "irmak.txt", "./mani.txt", ".taslak"] {
      expect run_command("read a.book {name} -m m.model")
        == refusal(2, "a.book has no poem named \"{name}\"")
    }
  })
}

fn damage_report(stdout: Str = "") -> CommandResult {
  CommandResult { ..refusal(1, "bad.book is damaged, and may have lost poems"), stdout }
}

// Makes bad.book from a.book, by changing a byte where `part` first comes, or where it last does.
// Changing a name loses its poem. "SLB1" begins the header, which has a copy, so that loses none.
fn damage(part: Str, last: Bool = false) {
  var file = bytes_of("a.book")
  at = if last { file.find_last_bytes(part) } else { file.find_bytes(part) }
  file[at else panic("the book has it")] ^= 1
  write_file("bad.book", file)
}

// An entry whose body doesn't unpack.
fn broken_entry(name: Str) -> Entry { Entry { name: name.bytes, body: List.filled(40, u8(0xfe)) } }

test "a damaged book still gives its sound poems" with scenarios {
  with_book(() => {
    damage("mani.txt")
    expect run_command("read bad.book yunus/ilim.txt -m m.model") == CommandResult { stdout: ilim }
    for name in ["mani.txt", "lani.txt", "other"] {
      expect run_command("read bad.book {name} -m m.model") == damage_report()
    }

    expect run_command("list bad.book -m m.model")
      == damage_report(listing.replace("22\tmani.txt\n", ""))
  })
}

test "damage is reported even if no poem is lost" with scenarios {
  with_book(() => {
    damage("SLB1")
    expect run_command("read bad.book other -m m.model") == damage_report()
    expect run_command("list bad.book -m m.model") == damage_report(listing)
  })
}

test "a forged poem that doesn't unpack is damage" with scenarios {
  with_book(() => {
    forge("bad.book", [broken_entry("a"), packed_entry("z", "gül")])
    expect run_command("read bad.book a -m m.model") == damage_report()
    expect run_command("read bad.book z -m m.model") == CommandResult { stdout: "gül" }
    expect run_command("list bad.book -m m.model") == damage_report("4\tz\n")
  })
}

test "a short name of just one poem gives that poem" with scenarios {
  with_book(anthology, () => {
    poem = "İlim ilim bilmektir\r\nİlim kendin bilmektir"
    for at, name in ["ilim", "ilim.txt", "yunus/ilim", "yunus/ilim.txt", "halk/yunus/ilim"] {
      expect run_command("read a.book {name} -m m.model") == CommandResult { stdout: poem }
      expect run_command("read a.book {name} -m m.model -o {at}") == CommandResult {}
      expect read_file("{at}") == poem
    }

    expect run_command("read a.book yunus/gel.txt -m m.model")
      == CommandResult { stdout: "Gel gör beni aşk neyledi\n" }
    for name in ["lim", "yunus", "halk/ilim", "/ilim", "İlim", ""] {
      expect run_command("read a.book '{name}' -m m.model")
        == refusal(2, "a.book has no poem named \"{name}\"")
    }
  })
}

test "a full name gives its own poem, whatever else it fits" with scenarios {
  with_book(anthology, () => {
    expect run_command("read a.book mani.txt -m m.model")
      == CommandResult { stdout: "Şu dağlar olmasaydı\n" }
  })
}

test "a short name of several poems gives their full names, and no poem" with scenarios {
  with_book(anthology, () => {
    expect run_command("read a.book mani -m m.model {each("", "-o back")}")
      == ambiguity("mani", ["halk/mani.txt", "mani.txt"])
    expect read_file("back") is none
  })
}

test "each ambiguous name is given exactly, however long or odd" with scenarios {
  with_book(anthology, () => {
    full_names: List<Text> = [
      "a, \"b\"\\/gel",
      "uzun/".repeat(250) + "gel",
      "\u{200f}\u{10fefd}/gel",
    ]
    for name in full_names { write_file("odd/{system.decode_file_name(name)}", "") }
    expect run_command("bind -m m.model -o b.book odd") == CommandResult {}
    expect run_command("read b.book gel -m m.model") == ambiguity("gel", full_names)
  })
}

test "a name that looks like two poems' gives neither, unless it's exact" with scenarios {
  with_book(mac_names, () => {
    for name in ["gül.txt", "gül", "gu\u{308}l"] {
      expect run_command("read a.book {name} -m m.model")
        == ambiguity(name, ["gu\u{308}l.txt", "halk/gül.txt"])
    }

    expect run_command("read a.book gu\u{308}l.txt -m m.model")
      == CommandResult { stdout: "Gül açtı\n" }
  })
}

test "a letter finds its plain letter and mark, but not its plain letter alone" with scenarios {
  with_book(mac_names, () => {
    expect run_command("read a.book 'İçli çağrı' -m m.model")
      == CommandResult { stdout: "Çağırayım Mevlâm seni\n" }
    expect run_command("read a.book halk/gu\u{308}l.txt -m m.model")
      == CommandResult { stdout: "Gül soldu\n" }
    expect run_command("read a.book 'Icli cagrı' -m m.model")
      == refusal(2, `a.book has no poem named "Icli cagrı"`)
  })
}

test "in a damaged book, a full name that's spelled another way is a short name" with scenarios {
  with_book(mac_names, () => {
    command = "read bad.book halk/gu\u{308}l.txt -m m.model"
    damage("SLB1")
    expect run_command(command) == CommandResult { stdout: "Gül soldu\n" }
    damage("other.txt")
    expect run_command(command) == damage_report()
  })
}

test "a lost poem's name never gives another poem" with scenarios {
  with_book(anthology, () => {
    // The last name in the book is mani.txt, which is also short for halk/mani.txt.
    damage("mani.txt", last: true)
    for name in ["mani.txt", "mani", "gel", "ilim"] {
      expect run_command("read bad.book {name} -m m.model") == damage_report()
    }

    expect run_command("read bad.book halk/mani.txt -m m.model")
      == CommandResult { stdout: "Çiçeği solmasaydı\n" }
  })
}

test "short names work in a damaged book that has lost no poem" with scenarios {
  with_book(anthology, () => {
    damage("SLB1")
    expect run_command("read bad.book bilim -m m.model") == CommandResult { stdout: "Bilim\n" }
    expect run_command("read bad.book gel -m m.model")
      == ambiguity("gel", ["divan/gel.txt", "halk/yunus/gel.txt"])
    expect run_command("read bad.book lim -m m.model") == damage_report()
  })
}

test "a forged poem that doesn't unpack keeps its full and short names" with scenarios {
  with_book(anthology, () => {
    entries = [packed_entry("a/b.txt", "gül"), broken_entry("b.txt"), broken_entry("c.txt")]
    forge("bad.book", entries)
    expect run_command("read bad.book {each("b.txt", "c")} -m m.model") == damage_report()
    expect run_command("read bad.book b -m m.model") == ambiguity("b", ["a/b.txt", "b.txt"])
  })
}

test "unbind writes each poem under its name" with scenarios {
  with_book(() => {
    expect run_command("unbind a.book -m m.model -o out") == CommandResult {}
    check_unbound("out")
    expect read_file("out/mani.txt") == read_file("ek/mani.txt")
    expect run_command("bind -m m.model -o b.book out") == CommandResult {}
    expect bytes_of("b.book") == bytes_of("a.book")
  })
}

test "an odd name comes back exactly" with scenarios {
  with_book(() => {
    // The last is one of the characters that stand for a bad byte in a path.
    odd = each(".taslak", ".Partial-tree-of-a", "-a b", `a\b`, "gu\u{308}l", "\u{10fefd}")
    name = system.decode_file_name(odd)
    write_file(name, ilim)
    expect run_command("bind -m m.model -o b.book -- '{name}'") == CommandResult {}
    expect run_command("list b.book -m m.model") == CommandResult { stdout: "59\t{odd}\n" }
    expect run_command("read -m m.model b.book -- '{name}'") == CommandResult { stdout: ilim }
    expect run_command("unbind b.book -m m.model -o out") == CommandResult {}
    expect read_file("out/{name}") == ilim
  })
}

test "unbind writes nothing if the folder exists" with scenarios {
  with_book(() => {
    target = each("yeni", "empty.txt")
    expect run_command("unbind a.book -m m.model -o {target}")
      == refusal(2, "\"{target}\": it already exists")
    expect read_file("yeni/mani.txt") == "Şu dağlar olmasaydı\n" and read_file("empty.txt") == ""
    expect read_file("yeni/Irmak.txt") is none
  })
}

test "unbind writes the sound poems of a damaged book" with scenarios {
  with_book(() => {
    part = each("mani.txt", "SLB1")
    damage(part)
    expect run_command("unbind bad.book -m m.model -o out") == damage_report()
    check_unbound("out")
    expect read_file("out/mani.txt") == if part == "SLB1" { read_file("ek/mani.txt") } else { none }
    expect read_file("out/lani.txt") is none
  })
}

test "a forged name is never written" with scenarios {
  with_book(() => {
    name = each("../x", "/x", "a/../../x", ".git/x")
    forge("bad.book", [packed_entry(name, "a"), packed_entry("z", "gül")])
    expect run_command("unbind bad.book -m m.model -o out") == damage_report()
    expect read_file("out/z") == "gül"
    for path in ["x", "/x", "out/x", "out/.git/x"] { expect read_file(path) is none }
  })
}

test "whatever fails, an unbound folder is whole or absent" with scenarios {
  with_book(() => check_all_or_nothing("unbind a.book -m m.model -o out"))
}

test "of two unbinds with one folder, only one writes it" with scenarios {
  with_book(() => {
    expect run_command("bind -m m.model -o b.book yeni") == CommandResult {}
    check_concurrent("unbind b.book -m m.model -o out", "unbind a.book -m m.model -o out")
  })
}

test "nothing is bound from a damaged book, even if its lost poem is dropped" with scenarios {
  with_book(() => {
    damage(each("mani.txt", "SLB1"))
    arguments = "--from bad.book {each("", "--drop mani.txt")}"
    check_not_bound(arguments, 1, "bad.book is damaged, and may have lost poems")
  })
}

test "the wrong model, or a file that isn't a book, gives only a message" with scenarios {
  with_book(() => {
    for command in ["list _", "read _ mani.txt", "unbind _ -o out", "bind --from _ -o out"] {
      expect run_command(command.replace("_", "a.book -m n.model"))
        == refusal(1, "a.book wasn't bound with this model")
      for other in ["empty.txt", "m.model"] {
        expect run_command(command.replace("_", "{other} -m m.model"))
          == refusal(1, "{other} isn't a book that this version can read")
      }
    }

    // This would be refused if any of those had made a file or a folder.
    expect run_command("unbind a.book -m m.model -o out") == CommandResult {}
  })
}
