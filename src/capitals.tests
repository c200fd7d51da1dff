import ./symbols { from_bytes }

test "dotted and dotless capitals keep their dots" {
  expect fold(from_bytes("Işık")) == [one_capital] + from_bytes("ışık")
  expect fold(from_bytes("İnci")) == [one_capital] + from_bytes("inci")
  expect fold(from_bytes("ÇĞIİÖŞÜÂÎÛ")) == [all_capitals] + from_bytes("çğıiöşüâîû")
}

test "capitals last to the end of the word, past an apostrophe" {
  expect fold(from_bytes("İZMİR'DE yaz")) == [all_capitals] + from_bytes("izmir'de yaz")
  expect fold(from_bytes("TRT'de"))
    == [all_capitals] + from_bytes("trt'") + [no_capitals] + from_bytes("de")
}

test "any mix of cases comes back" (picks: List<u8>) {
  alphabet = from_bytes("IİıiAaĞğßÿΣσ' \n")
  text = picks.map(pick => alphabet[Int(pick) % alphabet.size])
  expect unfold(fold(text)) == text
}
