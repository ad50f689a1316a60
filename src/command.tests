// Runs the real main on a simulated machine.
import server/scenarios { CommandResult, run_command }
import ./main
import ./printed { c_file }

pub fn run_tool(arguments: Str, input: Str) -> CommandResult {
  var outcome = CommandResult {}
  scenarios.run(main.main, autostart: false, () => {
    outcome = run_command(arguments, input: input)
  })

  outcome
}

// Expects just these declarations. `link_width` is the pointer size, if they have a link.
pub fn expect_types(arguments: Str, input: Str, types: Str, link_width: Int? = none) {
  expect run_tool(arguments, input) == CommandResult { stdout: c_file(types, link_width) }
}

pub fn expect_refusal(arguments: Str, input: Str, line: Int, message: Str) {
  expect run_tool(arguments, input)
    == CommandResult { exit_code: 1, stderr: "restruct: line {line}: {message}\n" }
}

// Lines that are refused after `alloc 1 100 8`, each with its message.
pub const mistakes: List<(Text, Text)> = [
  ("jump 1", "expected alloc, free, load, store, copy or fill"),
  ("load 1 100 0", "a width has to be from 1 to 64"),
  ("load 1 200 4", "the address isn't in a live allocation"),
  ("store 1 106 4", "the bytes run past the end of their allocation"),
  ("alloc 1 96 5", "the allocation overlaps one that hasn't been freed"),
  ("free 104", "no live allocation starts at this address"),
]
