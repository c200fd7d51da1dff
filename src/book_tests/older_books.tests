// `bind` with --from, --from-model and --drop.
import server/scenarios { CommandResult, run_command, write_file }
import /src/fixtures { refusal, saved_file }
import ./helpers {
  anthology, bytes_of, check_not_bound, check_unbound, everyday, forge, ilim, listing, mac_names,
  packed_entry, with_book,
}

test "a poem is corrected by dropping it and giving the new file" with scenarios {
  with_book(() => {
    check_not_bound(
      "--from a.book yeni/mani.txt",
      2,
      `the name "mani.txt" would be shared by two poems`,
    )

    changes = "--from a.book --from-model m.model --drop mani.txt --drop boş.txt yeni/mani.txt"
    expect run_command("bind -m n.model -o b.book {changes}") == CommandResult {}
    expect run_command("read b.book yunus/ilim.txt -m n.model") == CommandResult { stdout: ilim }
    expect run_command("read b.book mani.txt -m n.model").stdout == "Şu dağlar olmasaydı\n"
    expect run_command("list b.book -m n.model")
      == CommandResult { stdout: listing.replace("0\tboş.txt\n22", "23") }
    expect run_command("unbind b.book -m m.model -o out")
      == refusal(1, "b.book wasn't bound with this model")
  })
}

test "a poem is dropped only by its full name, as the book spells it" with scenarios {
  (collection, name) = each((anthology, "ilim.txt"), (mac_names, "gül.txt"))
  with_book(collection, () => {
    message = "--drop: a.book has no poem named \"{name}\""
    check_not_bound("--from a.book --drop {name}", 2, message)
  })
}

test "a name that's too long for this disk can still be read and dropped" with scenarios {
  with_book(() => {
    name = "ş".repeat(200)
    forge("mac.book", [packed_entry(name, ilim)])
    expect run_command("read mac.book {name} -m m.model") == CommandResult { stdout: ilim }
    expect run_command("unbind mac.book -m m.model -o out").exit_code == 2
    expect run_command("bind -m m.model -o b.book --from mac.book --drop {name} ek")
      == CommandResult {}
    expect run_command("unbind b.book -m m.model -o out") == CommandResult {}
  })
}

test "a book that's moved to another model is the one that its files would give" with scenarios {
  with_book(() => {
    write_file("old.model", saved_file("v1/folk.model"))
    other = each("m.model", "n.model", "old.model")
    expect run_command("bind -m {other} -o moved --from a.book --from-model m.model")
      == CommandResult {}
    expect run_command("bind -m {other} -o fresh ek siirler")
      == CommandResult { stderr: everyday.notices() }
    expect bytes_of("moved") == bytes_of("fresh")
    expect run_command("unbind moved -m {other} -o out") == CommandResult {}
    check_unbound("out")

    expect run_command("bind -m m.model -o back --from moved --from-model {other}")
      == CommandResult {}
    expect bytes_of("back") == bytes_of("a.book")
  })
}

test "bind says which option is at fault, and writes nothing" with scenarios {
  with_book(() => {
    check_not_bound("--drop mani.txt ek", 2, "--drop needs --from")
    check_not_bound("--from-model m.model ek", 2, "--from-model needs --from")
    check_not_bound("--from a.book --drop yunus", 2, `--drop: a.book has no poem named "yunus"`)

    expect run_command("bind -m m.model -o one.book ek") == CommandResult {}
    check_not_bound(
      "--from one.book --drop mani.txt --drop mani.txt",
      2,
      "the book would be empty: neither POEMS nor --from gives it a poem",
    )
  })
}

test "bind takes only one older book" with scenarios {
  with_book(() => {
    expect run_command("bind -m m.model -o one.book yeni") == CommandResult {}
    first = each("a.book", "missing.book")
    check_not_bound("--from {first} --from one.book", 2, "--from was given twice (see --help)")
  })
}
