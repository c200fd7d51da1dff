// What `unbind` writes from a sound book.
import system
import server/scenarios {
  CommandResult, check_all_or_nothing, check_concurrent, read_file, run_command, write_file,
}
import /src/fixtures { refusal }
import ./helpers { bytes_of, check_unbound, ilim, with_book }

test "unbind writes each poem under its name" with scenarios {
  with_book(() => {
    expect run_command("unbind a.book -m m.model -o out") == CommandResult {}
    check_unbound("out")
    expect read_file("out/mani.txt") == read_file("ek/mani.txt")
    expect run_command("bind -m m.model -o b.book out") == CommandResult {}
    expect bytes_of("b.book") == bytes_of("a.book")
  })
}

test "an odd name comes back exactly" with scenarios {
  with_book(() => {
    // The last is one of the characters that stand for a bad byte in a path.
    odd = each(".taslak", ".Partial-tree-of-a", "-a b", `a\b`, "gu\u{308}l", "\u{10fefd}")
    name = system.decode_file_name(odd)
    write_file(name, ilim)
    expect run_command("bind -m m.model -o b.book -- '{name}'") == CommandResult {}
    expect run_command("list b.book -m m.model") == CommandResult { stdout: "59\t{odd}\n" }
    expect run_command("read -m m.model b.book -- '{name}'") == CommandResult { stdout: ilim }
    expect run_command("unbind b.book -m m.model -o out") == CommandResult {}
    expect read_file("out/{name}") == ilim
  })
}

test "unbind writes nothing if the folder exists" with scenarios {
  with_book(() => {
    target = each("yeni", "empty.txt")
    expect run_command("unbind a.book -m m.model -o {target}")
      == refusal(2, "\"{target}\": it already exists")
    expect read_file("yeni/mani.txt") == "Şu dağlar olmasaydı\n" and read_file("empty.txt") == ""
    expect read_file("yeni/Irmak.txt") is none
  })
}

test "whatever fails, an unbound folder is whole or absent" with scenarios {
  with_book(() => check_all_or_nothing("unbind a.book -m m.model -o out"))
}

test "of two unbinds with one folder, only one writes it" with scenarios {
  with_book(() => {
    expect run_command("bind -m m.model -o b.book yeni") == CommandResult {}
    check_concurrent("unbind b.book -m m.model -o out", "unbind a.book -m m.model -o out")
  })
}
