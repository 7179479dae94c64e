// These tests run the real main on a simulated machine. Add your spec's examples here.
import server/scenarios { CommandResult, check_concurrent, run_command, start_command }

// Runs a test's commands on a machine that starts with these files.
fn with_tool(scene: fn()) {
  scenarios.run(main, autostart: false, files: [("in", "a\nb\n")], scene)
}

// Commands that may run at the same time on the same files. List every command that writes, and one
// that reads. The test pauses one command at each of its file operations in turn, and runs the
// other meanwhile. If two runs never share a file, delete this table and its test.
table Concurrent | arguments: Str {
  read           | "in"
}

test "two commands at once act as if one ran after the other" (
  first: Concurrent,
  second: Concurrent,
) with scenarios {
  // `busy` lists the messages with which a command refuses to run beside another on purpose.
  with_tool(() => check_concurrent(first.arguments, second.arguments, busy: ["it's busy"]))
}

// A test like this one suits a command that writes files. It tries a kill, a power loss and a
// failing disk at each of the command's file operations, and then runs the command again. `reads`
// are commands that print the state. Without them, it compares the files.
//
//   test "whatever fails, the state is the old one or the new one" with scenarios {
//     with_tool(() => check_all_or_nothing("append in c", reads: ["show c"]))
//   }

// The generated input uses only a few words, so that the same word often appears more than once.
table Word | text: Str {
  a        | "a"
  b        | "b"
  blank    | ""
}

// Replace this with a model of your spec: work out the answer in a slow and obvious way, and
// compare the whole output.
test "matches a simple model" (words: List<Word>, ends_with_newline: Bool) with scenarios {
  var input = words.map(word => word.text).join("\n")
  if ends_with_newline { input += "\n" }
  expected = input  // Compute this from `words`, as the spec describes.
  with_tool(() => {
    expect run_command("", input: input) == CommandResult { stdout: expected }
  })
}

// Write one line for each case. Keep long output in a file:
// `const expected: [u8] = embed "../test/a.out"`.
test "the spec's examples, and each exit code" with scenarios {
  with_tool(() => {
    expect run_command("in") == CommandResult { stdout: "a\nb\n" }
    expect run_command("x")
      == CommandResult { exit_code: 2, stderr: "program: \"x\": no such file or folder\n" }
    expect run_command("--help").stdout.contains("usage")
  })
}

// To choose another code, print with `io.write_stdout`.
test "a reader that goes away ends the tool with 141" with scenarios {
  with_tool(() => {
    process = start_command("in")
    process.close_output()
    expect process.wait_for_exit(1m) == 141
  })
}
