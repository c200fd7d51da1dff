test "comments, blank lines and a byte-order mark are skipped" {
  expect parse("\u{feff}# Two rules.\r\n\r\n A : e after e i # front\r\n").rules() == [
    Rule { class: 0x41, previous: 0x65, vowel: 0x65 },
    Rule { class: 0x41, previous: 0x69, vowel: 0x65 },
  ]
}

test "a mistake is reported with its line" {
  expect parse(each("A e after e", "A: e after", "A: e before e")) fails BadLine {
    number: 1,
    problem: :bad_form,
  }

  expect parse(each("a: e after e", "AB: e after e", "Ü: e after e")) fails BadLine {
    number: 1,
    problem: :bad_class,
  }

  expect parse(each("A: İ after e", "A: e after ei", "A: e after ~")) fails BadLine {
    number: 1,
    problem: :bad_vowel,
  }

  expect parse("A: e after e\n\nA: a after a e") fails BadLine { number: 3, problem: :repeated }
}

// The proof that endings fold alike needs this of the classes.
test "no two Turkish classes take the same vowel in the same place" {
  rules = turkish().rules()
  expect Set.of(rules.map(rule => (rule.previous, rule.vowel))).size == rules.size
}
