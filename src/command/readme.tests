// The example that README.md begins with.
import server/scenarios { read_file, run_command, write_file }
import /src/main { with_tool }

const readme: [u8] = embed "../../README.md"
const small_list: [u8] = embed "../../examples/small.csv"

// Whether README.md has this whole text, as an indented block.
fn is_shown(text: Str) -> Bool {
  block = text.lines().map(line => "    {line}").map(line => "{line.trim_end()}\n").join("")
  readme.contains(":\n\n{block}\n")
}

test "the README's example shows its list, and the report and overrides that it gets"
    with scenarios {
  with_tool(() => {
    write_file("small.csv", small_list)
    expect is_shown(small_list.utf8_lossy())
    expect is_shown(run_command("small.csv --out pricing").stdout)
    expect read_file("pricing/overrides.csv") is some(overrides) and is_shown(overrides)
  })
}
