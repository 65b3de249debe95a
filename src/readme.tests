// README.md's example has to run as it's shown.
import ./helpers { report_on }

const readme: [u8] = embed "../README.md"
const example: [u8] = embed "../example/notebook.txt"

fn as_code_block(text: Str) -> Text {
  lines = text.lines().map(line => if line.is_empty() { "" } else { "    {line}" })
  ":\n\n{lines.join("\n")}\n\n"
}

test "the README shows the example's notebook and its report" {
  notebook = example.utf8() else panic("the example is text")
  expect readme.contains(as_code_block(notebook))
  expect readme.contains(as_code_block(report_on(notebook)))
}
