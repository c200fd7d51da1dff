// What `bind` does with a file or a folder whose name begins with a dot.
import system
import server/scenarios { CommandResult, run_command, write_file }
import /src/fixtures { saved_file }
import /src/main
import ./helpers { check_not_bound, passed_over, with_book }

test "a hidden file or folder is bound if it's given by itself" with scenarios {
  with_book(() => {
    expect run_command("bind -m m.model -o b.book siirler/.taslak siirler/.eski/")
      == CommandResult {}
    expect run_command("list b.book -m m.model")
      == CommandResult { stdout: "2\t.taslak\n2\ta.txt\n" }
  })
}

test "bind says that it passed over a title that begins with dots" with scenarios {
  with_book(() => {
    write_file("gece/a.txt", "a\n")
    write_file("gece/...ve gece.txt", "Ve gece iner\n")
    said = CommandResult { stderr: passed_over("gece", ["...ve gece.txt"]) }
    expect run_command("bind -m m.model -o b.book gece") == said
    expect run_command("list b.book -m m.model") == CommandResult { stdout: "2\ta.txt\n" }

    expect run_command("bind -m m.model -o c.book gece 'gece/...ve gece.txt'") == said
    expect run_command("list c.book -m m.model")
      == CommandResult { stdout: "13\t...ve gece.txt\n2\ta.txt\n" }
  })
}

test "bind says what it passed over, even if that leaves no poem" with scenarios {
  with_book(() => {
    write_file("hidden/.a", "")
    empty = "the book would be empty: neither POEMS nor --from gives it a poem"
    check_not_bound("hidden", 2, empty, passed_over("hidden", [".a"]))
  })
}

test "what's passed over takes one line, however long or odd its name" with scenarios {
  with_book(() => {
    long = "uzun/".repeat(250) + ".a"
    for name in [".a\nb", system.decode_file_name(['.', 0xfd]), long] {
      write_file("ek/{name}", "")
    }

    expect run_command("bind -m m.model -o b.book ek")
      == CommandResult { stderr: passed_over("ek", [`.a\x0ab`, `.\x{fd}`, long]) }
  })
}

// Some of these look like a backup, or like the drafts that the program itself leaves.
const folder_names = ["a/", "a.b/", ".a/", "...ve/", "_a/", ".partial-tree-of-a/"]
const file_names = ["x", ".x", "...x.txt", "x~", "-x", "#x#", " x", "x.book", ".x.1.saving~"]

test "each file below a folder is bound, or else bind says just once that it isn't" (
  picks: List<(List<u8>, u8)>,
) with scenarios {
  var paths = Set<Text>()
  for (folders, file) in picks.first_items(8) {
    above = folders.first_items(3).map(pick => folder_names[pick % folder_names.size]).join("")
    paths.add(above + file_names[file % file_names.size])
  }

  paths.add("poem")
  scenarios.run(main.main, autostart: false, files: [("m", saved_file("v2/blank.model"))], () => {
    for path in paths { write_file("given/{path}", "") }
    outcome = run_command("bind -m m -o book given")
    expect outcome.exit_code == 0

    listed = run_command("list book -m m").stdout.lines().map(line => copy line.trim_prefix("0\t"))
    named = outcome.stderr.lines().filter_map(line => line.split('"').get(1))
    expect outcome.stderr == passed_over("given", named)
    for path in paths {
      times_named = named.count(name => "{path}/".starts_with("{name}/"))
      expect times_named == if listed.has(path) { 0 } else { 1 }
    }
  })
}
