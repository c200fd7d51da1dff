// These tests run the real main on a simulated machine.
import server/scenarios {
  CommandResult, check_all_or_nothing, check_concurrent, read_file, read_file_bytes, run_command,
  write_file,
}
import ./fixtures { refusal, saved_file }

const sample = "Çiçek çiçekler, yaprak yapraklar\nDeniz denizler, bulut bulutlar\n"
const poem = "IŞIK denizler,\r\nİnce saatler"

// Runs a test's commands on a machine that has a model of the sample.
fn with_model(scene: fn()) {
  scenarios.run(main, autostart: false, files: [("sample", sample), ("poem", poem)], () => {
    expect run_command("learn sample -o model").exit_code == 0
    scene()
  })
}

test "learning says what it found, and gives the same model each time" with scenarios {
  with_model(() => {
    report = run_command("learn sample -o again")
    size = read_file_bytes("model")?.size else 0

    // By hand, the listings and the text take 210 + 24 bits whole, and 102 + 27 bits split.
    expect report.stdout.lines() == [
      "estimated size of the words: 30 bytes whole, 17 bytes split",
      "model: 4 stems and 1 suffix in {size} bytes",
    ]
    expect read_file_bytes("again") == read_file_bytes("model")
    expect read_file_bytes("model") is some(file) and file.starts_with("SLV2")
  })
}

test "a packed poem comes back, to a file or to standard output" with scenarios {
  with_model(() => {
    expect run_command("pack -m model -o packed {each("poem", "-", "")}", input: poem)
      == CommandResult {}
    expect run_command("unpack -m model packed") == CommandResult { stdout: poem }
    expect run_command("unpack -m model packed -o back") == CommandResult {}
    expect read_file("back") == poem
  })
}

test "a newcomer's first session goes from samples to a packed poem and back" with scenarios {
  verses = "IŞIK yıldızlarda,\r\nİnce saatler İZMİR'de"
  files: [(Str, [u8])] = [
    ("ornek.txt", "Kelebek kelebekler, yıldız yıldızlar\nMenekşe menekşeler, ırmak ırmaklar\n"),
    ("siir.txt", verses),
  ]

  scenarios.run(main, autostart: false, files: files, () => {
    expect run_command("learn -o m.model ornek.txt") == CommandResult {
      stdout: "estimated size of the words: 33 bytes whole, 18 bytes split\n"
        + "model: 4 stems and 1 suffix in 138 bytes\n",
    }

    expect run_command("pieces -m m.model")
      == CommandResult { stdout: "kelAbAk\nmenAkşA\nyıldIz\nırmAk\n-lAr\n" }
    expect run_command("split -m m.model", input: "YILDIZLAR, Kelebekler\nkuşlar\n")
      == CommandResult { stdout: "yıldIz-lAr, kelAbAk-lAr\n[kuş]-lAr\n" }

    expect run_command("pack -m m.model siir.txt -o p.verse") == CommandResult {}
    expect run_command("pack -m m.model ornek.txt -o p.verse")
      == refusal(2, `"p.verse": it already exists`)
    expect run_command("unpack -m m.model p.verse") == CommandResult { stdout: verses }
    expect run_command("unpack -m m.model siir.txt")
      == refusal(1, "the packed poem is damaged, or wasn't packed with this model")

    expect run_command("bind -m /dev/stdin -o a.book /dev/stdin")
      == refusal(2, "--model /dev/stdin and a poem can't both come from standard input")
    expect read_file_bytes("a.book") is none
  })
}

test "a long poem that isn't UTF-8 comes back through files" with scenarios {
  with_model(() => {
    long = concat([poem, [0xfd, 0, 0xff]]).repeat(2500)
    write_file("long", long)
    expect run_command("pack -m model long -o packed") == CommandResult {}
    expect run_command("unpack -m model packed -o back") == CommandResult {}
    expect read_file_bytes("back") == long
  })
}

test "the pieces and a poem's splits can be shown" with scenarios {
  with_model(() => {
    expect run_command("pieces -m model")
      == CommandResult { stdout: "bulIt\ndenIz\nyaprAk\nçiçAk\n-lAr\n" }
    expect run_command("split -m model", input: "Bulutlar, KUŞLAR\n")
      == CommandResult { stdout: "bulIt-lAr, [kuş]-lAr\n" }
  })
}

test "the vowel classes decide which endings are one piece" with scenarios {
  with_model(() => {
    write_file("none", "# No harmony.\n")
    expect run_command("learn sample --vowels none -o plain").stdout.contains("2 suffixes")

    write_file("bad", "A: a after a\nA: E after e\n")
    expect run_command("learn sample --vowels bad -o other")
      == refusal(1, "bad, line 2: a vowel is one small letter")
    expect read_file_bytes("other") is none
  })
}

test "an ending folds where its word changes case, and the word is still cut there" with scenarios {
  scenarios.run(main, autostart: false, files: [("empty", "")], () => {
    expect run_command("learn -o model empty") == CommandResult {
      stdout: "estimated size of the words: 0 bytes whole, 0 bytes split\n"
        + "model: 0 stems and 0 suffixes in 80 bytes\n",
    }

    expect run_command("split -m model", input: "İzmir'de İZMİR'de izmir'DE VAN'da VAN’da\n")
      == CommandResult { stdout: "[izmIr'dA] [izmIr]'[dA] [izmIr]'[dA] [van]'[dA] [van]’[dA]\n" }
    expect run_command("split -m model", input: "evLERde KUŞlarDA gÖzÜmÜz o'Nun\n")
      == CommandResult { stdout: "[ev][lAr][dA] [kuş][lAr][dA] [g][öz][Im][Iz] [o]'[nIn]\n" }

    // None of these endings follows from an earlier vowel of its own word.
    expect run_command("split -m model", input: "SAATler TBMM'de EV de,De EV-de\nDe\n")
      == CommandResult { stdout: "[saAt][ler] [tbmm]'[de] [ev] [de],[de] [ev]-[de]\n[de]\n" }
  })
}

test "with a version 1 model, harmony starts again where a word changes case" with scenarios {
  with_model(() => {
    write_file("old", saved_file("v1/blank.model"))
    expect run_command("split -m old", input: "İZMİR'de VAN'da evLERde")
      == CommandResult { stdout: "[izmIr]'[de] [van]'[da] [ev][ler][de]" }
  })
}

test "vowel classes that overlap are refused, and no model is written" with scenarios {
  with_model(() => {
    write_file("v.txt", "A: a after a o\nA: e after e\nO: o after a o\nO: e after e\n")
    expect run_command("learn --vowels v.txt -o other sample") == refusal(
      1,
      "v.txt, line 4: the classes overlap: another takes this vowel after one of these",
    )
    expect read_file_bytes("other") is none
  })
}

test "two classes may take the same vowel after different letters" with scenarios {
  with_model(() => {
    write_file("empty", "")
    write_file("v.txt", "A: a after a\nA: e after e\nO: e after a\nO: a after e\n")
    expect run_command("learn --vowels v.txt -o other empty") == CommandResult {
      stdout: "estimated size of the words: 0 bytes whole, 0 bytes split\n"
        + "model: 0 stems and 0 suffixes in 25 bytes\n",
    }

    expect run_command("split -m other", input: "ala ele ALe ELa\n")
      == CommandResult { stdout: "[alA] [elA] [al][O] [el][O]\n" }
  })
}

test "a version 1 model may have classes that overlap" with scenarios {
  with_model(() => {
    write_file("old", saved_file("v1/hungarian.model"))
    expect run_command("split -m old", input: "hathoz kerthez")
      == CommandResult { stdout: "hat-hOz kert-hAz" }
    expect run_command("pieces -m old")
      == CommandResult { stdout: "asztAl\nembAr\nfal\nhat\nkert\n-bAn\n-hAz\n-hOz\n" }
  })
}

test "the wrong file is refused, and nothing is written" with scenarios {
  with_model(() => {
    expect run_command("learn poem -o other").exit_code == 0
    expect run_command("pack -m model poem -o packed") == CommandResult {}
    expect run_command("unpack -m other packed -o back")
      == refusal(1, "the packed poem is damaged, or wasn't packed with this model")
    expect run_command("unpack -m poem packed -o back")
      == refusal(1, "poem isn't a model that this version can read")
    expect run_command("unpack -m model lost -o back")
      == refusal(2, "\"lost\": no such file or folder")
    expect read_file_bytes("back") is none
  })
}

// Each command with all of its options but --drop. It's refused before any file is opened.
const full_commands = [
  "learn poem --vowels v --out new",
  "pack poem --model model --out new",
  "unpack packed --model model --out new",
  "split poem --model model --out new",
  "pieces --model model --out new",
  "bind poem --model model --out new --from book --from-model model",
  "list book --model model",
  "read book poem --model model --out new",
  "unbind book --model model --out new",
]

test "an option that's given twice is refused, in either spelling" with scenarios {
  with_model(() => {
    command = each(full_commands)
    words = command.words().list()
    for at, option in words {
      if not option.starts_with("--") { continue }
      spellings: [Str] = if option is "--model" | "--out" {
        [option, option[1..3]]
      } else {
        [option]
      }

      for spelling in spellings {
        for value in [words[at + 1], "other"] {
          expect run_command("{command} {spelling} {value}")
            == refusal(2, "{option} was given twice (see --help)")
        }
      }
    }

    expect read_file_bytes("new") is none and read_file_bytes("other") is none
  })
}

test "no command writes over a file" with scenarios {
  with_model(() => {
    model = read_file_bytes("model")
    command =
      each("learn poem -o model", "pack -m model poem -o poem", "pack -m model poem -o model")
    outcome = run_command(command)
    expect outcome.exit_code == 2 and outcome.stderr.contains("exists")
    expect read_file_bytes("model") == model and read_file("poem") == poem
  })
}

test "unpacking doesn't write over a file either" with scenarios {
  with_model(() => {
    expect run_command("pack -m model poem -o packed") == CommandResult {}
    target = each("sample", "model", "packed")
    before = read_file_bytes(target)
    outcome = run_command("unpack -m model packed -o {target}")
    expect outcome.exit_code == 2 and outcome.stderr.contains("exists")
    expect read_file_bytes(target) == before
  })
}

test "whatever fails, an output is whole or absent" with scenarios {
  with_model(() => check_all_or_nothing(each("learn poem -o out", "pack -m model poem -o out")))
}

test "whatever fails, an unpacked poem is whole or absent" with scenarios {
  with_model(() => {
    expect run_command("pack -m model poem -o packed") == CommandResult {}
    check_all_or_nothing("unpack -m model packed -o out")
  })
}

test "of two commands with one output, only one writes it" with scenarios {
  with_model(() => check_concurrent("pack -m model poem -o out", "pack -m model sample -o out"))
}
