// What the tests of several modules share: the sample poems, their model, the saved files, and how
// a command refuses.
import server/scenarios { CommandResult }
import ./learning { Samples }
import ./model { Model }
import ./vowel_classes

const sample_files = embed "../poems/samples/"

pub fn sample_poems() -> List<Text> { sample_files.map(((_, poem)) => poem.utf8_lossy()) }

pub fn samples_of(poems: [Text]) -> Samples {
  var samples = Samples(vowel_classes.turkish())
  for poem in poems { samples.add(poem) }
  samples
}

pub fn model_of(poems: [Text]) -> Model { samples_of(poems).learn().model }

const saved_files = embed "../golden/"

pub fn saved_file(name: Str) -> [u8] {
  (_, bytes) = saved_files.first_where(((found, _)) => found == name) else panic("it's in golden/")
  bytes
}

pub fn refusal(exit_code: u8, message: Str) -> CommandResult {
  CommandResult { exit_code, stderr: "verse: {message}\n" }
}
