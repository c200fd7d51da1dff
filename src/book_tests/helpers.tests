// What the tests in this folder share. They run the real main on a simulated machine, and each file
// has one subject.
import server/scenarios { CommandResult, read_file_bytes, run_command, write_file }
import /src/book_file
import /src/books { Entry }
import /src/fixtures { refusal }
import /src/main
import /src/model_file
import /src/packing

// Files of poems, what `bind` is given of them, and what it then passes over in siirler/.
pub data Collection { files: [(Str, [u8])], given: Str = "siirler", hidden: [Str] = [] }

pub const ilim = "İlim ilim bilmektir\r\nİlim kendin bilmektir\nSAATler ılık"

// Most tests use this one. yeni/mani.txt isn't bound, and corrects ek/mani.txt.
pub const everyday = Collection {
  files: [
    ("siirler/yunus/ilim.txt", ilim),
    ("siirler/yunus-emre.txt", "Bana seni gerek seni\n"),
    ("siirler/Irmak.txt", "IRMAK\n"),
    ("siirler/ırmak.txt", "ırmaklarda\n"),
    ("siirler/boş.txt", ""),
    ("siirler/.taslak", "x\n"),
    ("siirler/.eski/a.txt", "y\n"),
    ("ek/mani.txt", "Şu dağlar olmasaydi\n"),
    ("yeni/mani.txt", "Şu dağlar olmasaydı\n"),
  ],
  given: "siirler ek/mani.txt",
  hidden: [".eski", ".taslak"],
}

// What `list` prints for the everyday book.
pub const listing = "6\tIrmak.txt\n0\tboş.txt\n22\tmani.txt\n21\tyunus-emre.txt\n"
  + "59\tyunus/ilim.txt\n12\tırmak.txt\n"

// Some titles are here twice, in different folders.
pub const anthology = Collection {
  files: [
    ("siirler/halk/yunus/ilim.txt", "İlim ilim bilmektir\r\nİlim kendin bilmektir"),
    ("siirler/halk/bilim.txt", "Bilim\n"),
    ("siirler/halk/yunus/gel.txt", "Gel gör beni aşk neyledi\n"),
    ("siirler/divan/gel.txt", "Gel ey gönül\n"),
    ("siirler/mani.txt", "Şu dağlar olmasaydı\n"),
    ("siirler/halk/mani.txt", "Çiçeği solmasaydı\n"),
  ],
}

// Two names have combining marks, as a Mac may store them. other.txt is like none of the rest, and
// is there for a test of damage to lose.
pub const mac_names = Collection {
  files: [
    ("siirler/gu\u{308}l.txt", "Gül açtı\n"),
    ("siirler/halk/gül.txt", "Gül soldu\n"),
    ("siirler/halk/I\u{307}c\u{327}li c\u{327}ag\u{306}rı.txt", "Çağırayım Mevlâm seni\n"),
    ("siirler/other.txt", "Bana seni gerek seni\n"),
  ],
}

// Runs a test's commands on a machine that has the collection's files, empty.txt, two models, and
// a.book, which was bound from the collection with m.model. The other model is n.model.
pub fn with_book(collection: Collection = everyday, scene: fn()) {
  scenarios.run(main.main, autostart: false, files: collection.files, () => {
    write_file("empty.txt", "")
    write_file("v.txt", "A: a after a\nA: e after e\nO: e after a\nO: a after e\n")
    expect run_command("learn -o m.model empty.txt").exit_code == 0
    expect run_command("learn --vowels v.txt -o n.model empty.txt").exit_code == 0
    expect run_command("bind -m m.model -o a.book {collection.given}")
      == CommandResult { stderr: collection.notices() }
    scene()
  })
}

pub fn bytes_of(path: Str) -> List<u8> { read_file_bytes(path) else panic("the test wrote it") }

// What `bind` says of the hidden things that are below `folder`.
pub fn passed_over(folder: Str, hidden: [Str]) -> Text {
  hidden
    .map(below => "verse: passed over \"{below}\" in {folder}, since it begins with a dot\n")
    .join("")
}

pub fn Collection.notices(self) -> Text { passed_over("siirler", @hidden) }

// What `read` says of a short name that fits several poems.
pub fn ambiguity(name: Str, full_names: [Text]) -> CommandResult {
  refusal(2, "ambiguous name: \"{name}\" fits these poems:\n{full_names.join("\n")}")
}

pub fn check_not_bound(arguments: Str, exit_code: u8, message: Str, notices: Str = "") {
  expect run_command("bind -m m.model -o b.book {arguments}")
    == CommandResult { exit_code, stderr: "{notices}verse: {message}\n" }
  expect read_file_bytes("b.book") is none
}

// Checks that `folder` has each everyday poem of siirler/ that isn't hidden.
pub fn check_unbound(folder: Str) {
  for (path, poem) in everyday.files {
    name = path.strip_prefix("siirler/") else continue
    expected: [u8]? = if name.starts_with(".") { none } else { poem }
    expect read_file_bytes("{folder}/{name}") == expected
  }
}

// Writes a book for m.model without `bind`. Its checksums are right, whatever its entries are.
pub fn forge(path: Str, entries: [Entry]) {
  records = entries.map(entry => entry.name + [0] + entry.body)
  write_file(path, book_file.write(records, model_file.read(bytes_of("m.model")).id))
}

pub fn packed_entry(name: Str, poem: [u8]) -> Entry {
  Entry { name: name.bytes, body: packing.pack_body(model_file.read(bytes_of("m.model")), poem) }
}
