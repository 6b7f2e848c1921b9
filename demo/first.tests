import system { FakeLog, FakeStdout }

const readme: Str = embed "../README.md"
const source: Str = embed "first.stet"

// What's inside README.md's first block of code in this language.
fn first_block(language: Str) -> Str {
  rest = readme.cut_text("```{language}\n").1 else panic("README.md has no such block")
  rest.cut_text("```").0
}

test "README.md's first example is this program, as another project would import it" {
  expect first_block("stet") == source.replace("import bitprofile", "import local/bitprofile")
}

test "README.md's first example prints just what README.md shows" {
  var stdout = FakeStdout.new()
  code = with Console = edit stdout, Log = FakeLog.new() { main() }
  expect code == 0
  expect stdout.out.utf8_lossy() == first_block("text")
}
