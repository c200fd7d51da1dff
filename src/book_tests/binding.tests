// What `bind` makes of files and folders, and what it refuses.
import system
import server/scenarios {
  CommandResult, check_all_or_nothing, check_concurrent, run_command, write_file,
}
import /src/fixtures { refusal }
import ./helpers { bytes_of, check_not_bound, everyday, listing, with_book }

test "a book lists its poems by their names' bytes, without the hidden ones" with scenarios {
  with_book(() => {
    expect run_command("list a.book -m m.model") == CommandResult { stdout: listing }
  })
}

test "bind says which name is at fault, and writes nothing" with scenarios {
  with_book(() => {
    write_file("yunus", "")
    write_file("odd/a\tb/c", "")
    write_file(system.decode_file_name(['a', 0xfd]), "")
    write_file("loud/\u{1b}c", "")
    check_not_bound("ek yeni/mani.txt", 2, `the name "mani.txt" would be shared by two poems`)
    check_not_bound(
      "siirler yunus",
      2,
      `the name "yunus" is a folder in another poem's name`,
      everyday.notices(),
    )

    check_not_bound("odd", 2, "the name \"a\tb/c\" has a control character")
    check_not_bound("loud", 2, `the name "\x1bc" has a control character`)
    check_not_bound(system.decode_file_name(['a', 0xfd]), 2, `the name "a\x{fd}" isn't UTF-8`)
    check_not_bound("ek lost", 2, `"lost": no such file or folder`)
    check_not_bound("", 2, "the book would be empty: neither POEMS nor --from gives it a poem")
  })
}

test "a book is little larger than its packed poems and their names" with scenarios {
  with_book(() => {
    var allowed = 64
    for at, line in listing.lines() {
      name = line.cut('\t').1 else panic("each line has a tab")
      folder = if name == "mani.txt" { "ek" } else { "siirler" }
      expect run_command("pack -m m.model {folder}/{name} -o {at}.verse") == CommandResult {}
      allowed += bytes_of("{at}.verse").size + name.size + 16
    }

    expect bytes_of("a.book").size <= allowed
  })
}

test "bind doesn't write over a file" with scenarios {
  with_book(() => {
    before = bytes_of("a.book")
    expect run_command("bind -m m.model -o a.book ek") == refusal(2, `"a.book": it already exists`)
    expect bytes_of("a.book") == before
  })
}

test "whatever fails, a book is whole or absent" with scenarios {
  with_book(() => check_all_or_nothing("bind -m m.model -o b.book siirler"))
}

test "of two binds with one output, only one writes it" with scenarios {
  with_book(
    () => check_concurrent("bind -m m.model -o b.book ek", "bind -m m.model -o b.book yeni")
  )
}
