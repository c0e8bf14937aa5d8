// Runs the real main, and the real Python module, on a simulated machine. Each command gets a new
// machine, so it sees only the files that it's given.
import server/scenarios { CommandResult, read_file, run_command, write_file }
import ./main

// The command names each file as its parameter is named, as in "remark deck attempts".
pub fn vocab(command: Str, deck: Str, attempts: Str? = none, forms: Str? = none) -> CommandResult {
  var files: List<(Str, Str)> = [("deck", deck)]
  if attempts is some(text) { files.push(("attempts", text)) }
  if forms is some(text) { files.push(("forms", text)) }
  vocab_with_files(command, files)
}

// Each file is a name and its text. No command may change one.
pub fn vocab_with_files(command: Str, files: [(Str, Str)]) -> CommandResult {
  var result = CommandResult {}
  scenarios.run(main.main, autostart: false, () => {
    for (name, text) in files { write_file(name, text) }
    result = run_command(command)
    for (name, text) in files { expect read_file(name) == text }
  })

  result
}

pub fn passed(stdout: Str) -> CommandResult { CommandResult { stdout } }

pub fn failed(stdout: Str) -> CommandResult { CommandResult { exit_code: 1, stdout } }

pub fn refused(message: Str) -> CommandResult {
  CommandResult { exit_code: 2, stderr: "vocab: {message}\n" }
}
