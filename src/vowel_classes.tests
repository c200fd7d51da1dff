test "comments, blank lines and a byte-order mark are skipped" {
  expect parse("\u{feff}# Two rules.\r\n\r\n A : e after e i # front\r\n").rules() == [
    Rule { class: 0x41, previous: 0x65, vowel: 0x65 },
    Rule { class: 0x41, previous: 0x69, vowel: 0x65 },
  ]
}

test "a mistake is reported with its line" {
  expect parse(each("A e after e", "A: e after", "A: e before e")) fails BadLine {
    number: 1,
    problem: :bad_form,
  }

  expect parse(each("a: e after e", "AB: e after e", "Ü: e after e")) fails BadLine {
    number: 1,
    problem: :bad_class,
  }

  expect parse(each("A: İ after e", "A: e after ei", "A: e after ~")) fails BadLine {
    number: 1,
    problem: :bad_vowel,
  }

  expect parse("A: e after e\n\nA: a after a e") fails BadLine { number: 3, problem: :repeated }
}

// With only three of each, lines often clash.
type Letter = a | e | o
data Line { class: Letter, vowel: Letter, previous: Letter }

test "a file is refused at the first line that clashes with an earlier one" (lines: List<Line>) {
  file = lines
    .map(line => "{line.class.name.upper_ascii()}: {line.vowel.name} after {line.previous.name}")
    .join("\n")
  for at, line in lines {
    earlier = lines[..at].filter(other => other.previous == line.previous)
    is_overlap = earlier.any(other => other.vowel == line.vowel and other.class != line.class)
    if is_overlap or earlier.any(other => other.class == line.class) {
      problem = if is_overlap { Problem.overlap } else { :repeated }
      expect refusal_of(file) == BadLine { number: at + 1, problem }
      return
    }
  }

  expect parse(file).rules().size == lines.size
}

fn refusal_of(file: Str) -> BadLine? {
  _ = parse(file) catch bad { return bad }
  none
}

test "an overlap is found at any of a line's letters, and comments count as lines" {
  expect parse("A: e after i e\n# O\n\nO: e after ö e ü\nU: e after i") fails BadLine {
    number: 4,
    problem: :overlap,
  }
}

// `parse` claims this of any classes. Here the built-in ones are tried, without its spec function.
test "no two Turkish classes take the same vowel in the same place" {
  rules = turkish().rules()
  expect Set.of(rules.map(rule => (rule.previous, rule.vowel))).size == rules.size
}
