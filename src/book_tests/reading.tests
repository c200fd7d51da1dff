// How `read` finds a poem in a sound book, by its full name or a short one.
import system
import server/scenarios { CommandResult, read_file, run_command, write_file }
import /src/fixtures { refusal }
import ./helpers { ambiguity, anthology, ilim, mac_names, with_book }

test "read gives one poem, to a new file or to standard output" with scenarios {
  with_book(() => {
    expect run_command("read a.book yunus/ilim.txt -m m.model") == CommandResult { stdout: ilim }
    expect run_command("read a.book boş.txt -m m.model") == CommandResult {}
    expect run_command("read a.book yunus/ilim.txt -m m.model -o back") == CommandResult {}
    expect run_command("read a.book mani.txt -m m.model -o back")
      == refusal(2, `"back": it already exists`)
    expect read_file("back") == ilim

    for name in ["yunus", "lim.txt", "irmak.txt", "./mani.txt", ".taslak"] {
      expect run_command("read a.book {name} -m m.model")
        == refusal(2, "a.book has no poem named \"{name}\"")
    }
  })
}

test "a short name of just one poem gives that poem" with scenarios {
  with_book(anthology, () => {
    poem = "İlim ilim bilmektir\r\nİlim kendin bilmektir"
    for at, name in ["ilim", "ilim.txt", "yunus/ilim", "yunus/ilim.txt", "halk/yunus/ilim"] {
      expect run_command("read a.book {name} -m m.model") == CommandResult { stdout: poem }
      expect run_command("read a.book {name} -m m.model -o {at}") == CommandResult {}
      expect read_file("{at}") == poem
    }

    expect run_command("read a.book yunus/gel.txt -m m.model")
      == CommandResult { stdout: "Gel gör beni aşk neyledi\n" }
    for name in ["lim", "yunus", "halk/ilim", "/ilim", "İlim", ""] {
      expect run_command("read a.book '{name}' -m m.model")
        == refusal(2, "a.book has no poem named \"{name}\"")
    }
  })
}

test "a full name gives its own poem, whatever else it fits" with scenarios {
  with_book(anthology, () => {
    expect run_command("read a.book mani.txt -m m.model")
      == CommandResult { stdout: "Şu dağlar olmasaydı\n" }
  })
}

test "a short name of several poems gives their full names, and no poem" with scenarios {
  with_book(anthology, () => {
    expect run_command("read a.book mani -m m.model {each("", "-o back")}")
      == ambiguity("mani", ["halk/mani.txt", "mani.txt"])
    expect read_file("back") is none
  })
}

test "each ambiguous name is given exactly, however long or odd" with scenarios {
  with_book(anthology, () => {
    full_names: List<Text> = [
      "a, \"b\"\\/gel",
      "uzun/".repeat(250) + "gel",
      "\u{200f}\u{10fefd}/gel",
    ]
    for name in full_names { write_file("odd/{system.decode_file_name(name)}", "") }
    expect run_command("bind -m m.model -o b.book odd") == CommandResult {}
    expect run_command("read b.book gel -m m.model") == ambiguity("gel", full_names)
  })
}

test "a name's own quotes and backslashes are escaped only if it's ambiguous" with scenarios {
  with_book(() => {
    name = `"a\b"`
    expect run_command("read a.book '{name}' -m m.model")
      == refusal(2, `a.book has no poem named ""a\b""`)

    full_names: List<Text> = ["x/{name}", "y/{name}"]
    for path in full_names { write_file("odd/{path}", "") }
    expect run_command("bind -m m.model -o b.book odd") == CommandResult {}
    expect run_command("read b.book '{name}' -m m.model") == ambiguity(`\x22a\x5cb\x22`, full_names)
  })
}

test "a name that looks like two poems' gives neither, unless it's exact" with scenarios {
  with_book(mac_names, () => {
    for name in ["gül.txt", "gül", "gu\u{308}l"] {
      expect run_command("read a.book {name} -m m.model")
        == ambiguity(name, ["gu\u{308}l.txt", "halk/gül.txt"])
    }

    expect run_command("read a.book gu\u{308}l.txt -m m.model")
      == CommandResult { stdout: "Gül açtı\n" }
  })
}

test "a letter finds its plain letter and mark, but not its plain letter alone" with scenarios {
  with_book(mac_names, () => {
    expect run_command("read a.book 'İçli çağrı' -m m.model")
      == CommandResult { stdout: "Çağırayım Mevlâm seni\n" }
    expect run_command("read a.book halk/gu\u{308}l.txt -m m.model")
      == CommandResult { stdout: "Gül soldu\n" }
    expect run_command("read a.book 'Icli cagrı' -m m.model")
      == refusal(2, `a.book has no poem named "Icli cagrı"`)
  })
}
