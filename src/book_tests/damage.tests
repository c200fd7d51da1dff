// What each command does with a damaged book, a forged one, or the wrong file.
import server/scenarios { CommandResult, read_file, run_command, write_file }
import /src/books { Entry }
import /src/fixtures { refusal }
import ./helpers {
  ambiguity, anthology, bytes_of, check_not_bound, check_unbound, forge, ilim, listing, mac_names,
  packed_entry, with_book,
}

// Makes bad.book from a.book, by changing a byte where `part` first comes, or where it last does.
// Changing a name loses its poem. "SLB1" begins the header, which has a copy, so that loses none.
fn damage(part: Str, last: Bool = false) {
  var file = bytes_of("a.book")
  at = if last { file.find_last_bytes(part) } else { file.find_bytes(part) }
  file[at else panic("the book has it")] ^= 1
  write_file("bad.book", file)
}

fn damage_report(stdout: Str = "") -> CommandResult {
  CommandResult { ..refusal(1, "bad.book is damaged, and may have lost poems"), stdout }
}

test "a damaged book still gives its sound poems" with scenarios {
  with_book(() => {
    damage("mani.txt")
    expect run_command("read bad.book yunus/ilim.txt -m m.model") == CommandResult { stdout: ilim }
    for name in ["mani.txt", "lani.txt", "other"] {
      expect run_command("read bad.book {name} -m m.model") == damage_report()
    }

    expect run_command("list bad.book -m m.model")
      == damage_report(listing.replace("22\tmani.txt\n", ""))
  })
}

test "damage is reported even if no poem is lost" with scenarios {
  with_book(() => {
    damage("SLB1")
    expect run_command("read bad.book other -m m.model") == damage_report()
    expect run_command("list bad.book -m m.model") == damage_report(listing)
  })
}

test "a lost poem's name never gives another poem" with scenarios {
  with_book(anthology, () => {
    // The last name in the book is mani.txt, which is also short for halk/mani.txt.
    damage("mani.txt", last: true)
    for name in ["mani.txt", "mani", "gel", "ilim"] {
      expect run_command("read bad.book {name} -m m.model") == damage_report()
    }

    expect run_command("read bad.book halk/mani.txt -m m.model")
      == CommandResult { stdout: "Çiçeği solmasaydı\n" }
  })
}

test "short names work in a damaged book that has lost no poem" with scenarios {
  with_book(anthology, () => {
    damage("SLB1")
    expect run_command("read bad.book bilim -m m.model") == CommandResult { stdout: "Bilim\n" }
    expect run_command("read bad.book gel -m m.model")
      == ambiguity("gel", ["divan/gel.txt", "halk/yunus/gel.txt"])
    expect run_command("read bad.book lim -m m.model") == damage_report()
  })
}

test "in a damaged book, a full name that's spelled another way is a short name" with scenarios {
  with_book(mac_names, () => {
    command = "read bad.book halk/gu\u{308}l.txt -m m.model"
    damage("SLB1")
    expect run_command(command) == CommandResult { stdout: "Gül soldu\n" }
    damage("other.txt")
    expect run_command(command) == damage_report()
  })
}

test "unbind writes the sound poems of a damaged book" with scenarios {
  with_book(() => {
    part = each("mani.txt", "SLB1")
    damage(part)
    expect run_command("unbind bad.book -m m.model -o out") == damage_report()
    check_unbound("out")
    expect read_file("out/mani.txt") == if part == "SLB1" { read_file("ek/mani.txt") } else { none }
    expect read_file("out/lani.txt") is none
  })
}

test "nothing is bound from a damaged book, even if its lost poem is dropped" with scenarios {
  with_book(() => {
    damage(each("mani.txt", "SLB1"))
    arguments = "--from bad.book {each("", "--drop mani.txt")}"
    check_not_bound(arguments, 1, "bad.book is damaged, and may have lost poems")
  })
}

// An entry whose body doesn't unpack.
fn broken_entry(name: Str) -> Entry { Entry { name: name.bytes, body: List.filled(40, u8(0xfe)) } }

test "a forged poem that doesn't unpack is damage" with scenarios {
  with_book(() => {
    forge("bad.book", [broken_entry("a"), packed_entry("z", "gül")])
    expect run_command("read bad.book a -m m.model") == damage_report()
    expect run_command("read bad.book z -m m.model") == CommandResult { stdout: "gül" }
    expect run_command("list bad.book -m m.model") == damage_report("4\tz\n")
  })
}

test "a forged poem that doesn't unpack keeps its full and short names" with scenarios {
  with_book(anthology, () => {
    entries = [packed_entry("a/b.txt", "gül"), broken_entry("b.txt"), broken_entry("c.txt")]
    forge("bad.book", entries)
    expect run_command("read bad.book {each("b.txt", "c")} -m m.model") == damage_report()
    expect run_command("read bad.book b -m m.model") == ambiguity("b", ["a/b.txt", "b.txt"])
  })
}

test "a forged name is never written" with scenarios {
  with_book(() => {
    name = each("../x", "/x", "a/../../x", ".git/x")
    forge("bad.book", [packed_entry(name, "a"), packed_entry("z", "gül")])
    expect run_command("unbind bad.book -m m.model -o out") == damage_report()
    expect read_file("out/z") == "gül"
    for path in ["x", "/x", "out/x", "out/.git/x"] { expect read_file(path) is none }
  })
}

test "the wrong model, or a file that isn't a book, gives only a message" with scenarios {
  with_book(() => {
    for command in ["list _", "read _ mani.txt", "unbind _ -o out", "bind --from _ -o out"] {
      expect run_command(command.replace("_", "a.book -m n.model"))
        == refusal(1, "a.book wasn't bound with this model")
      for other in ["empty.txt", "m.model"] {
        expect run_command(command.replace("_", "{other} -m m.model"))
          == refusal(1, "{other} isn't a book that this version can read")
      }
    }

    // This would be refused if any of those had made a file or a folder.
    expect run_command("unbind a.book -m m.model -o out") == CommandResult {}
  })
}
