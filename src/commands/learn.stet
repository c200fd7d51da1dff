// The command that makes a model.
part of main

data LearnOptions {
  vowels: cli.File?,  // the vowel classes, if not the Turkish ones
  out: cli.File,      // a new file for the model
}

LearnOptions is cli.Cli { out as "-o --out" }

fn learn(poems: [cli.File], options: LearnOptions) {
  // No model is written that would then be refused.
  claim before io.save_new(_, file) { model_file.read(file) returned _ }

  var samples = Samples(read_vowel_classes(options.vowels))
  for poem in poems { samples.add(read_unless_book(poem.path(), poem.text())) }
  learned = samples.learn() catch _ {
    fail BadInput { message: "the samples have more words than a model can count" }
  }

  file = model_file.write(learned.model)
  _ = model_file.read(file) catch e {
    fail BadInput { message: "the model of these samples {e.message}" }
  }

  io.save_new(options.out.path(), file)
  io.write_stdout(summary(learned, file.size))
}

fn read_vowel_classes(named: cli.File?) -> Harmony {
  file = named else return vowel_classes.turkish()
  bytes = io.reader(file.path()).read_all()
  vowel_classes.parse(bytes) catch e {
    fail BadInput { message: "{file.text()}, line {e.number}: {e.problem.message}" }
  }
}

fn summary(learned: Learned, file_size: Int) -> Text {
  pieces = learned.model.vocabulary.pieces[blank_count..]
  stems = pieces.count(piece => piece.role == :stem).with_noun("stem", "stems")
  suffixes = pieces.count(piece => piece.role == :suffix).with_noun("suffix", "suffixes")
  whole = in_bytes(learned.whole_estimate)
  split = in_bytes(learned.split_estimate)
  "estimated size of the words: {whole} bytes whole, {split} bytes split\n"
    + "model: {stems} and {suffixes} in {file_size} bytes\n"
}

fn in_bytes(cost: Cost) -> Int { cost.ceil_div(8 * units_per_bit) }
