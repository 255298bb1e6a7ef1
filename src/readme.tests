// Runs the example in README.md, where a command follows "$ " and its output follows the command.
import server/scenarios { write_file }
import ./main { output_of, with_inbox }

const readme: [u8] = embed "../README.md"
const example_inbox: [u8] = embed "../example/inbox.mbox"

test "the example in README.md runs as shown" with scenarios {
  examples = readme.utf8_lossy().split_text("$ tmp/msledger ").map(text => "{text}")[1..]
  expect examples.size == 6
  with_inbox([], () => {
    write_file("example/inbox.mbox", example_inbox)
    for example in examples {
      (command, shown) = example.cut_text("```").0.cut('\n')
      expect output_of(command) == shown
    }
  })
}
