// These tests run the real main, and the real Python module, on a simulated machine.
import server/scenarios { CommandResult, run_command, write_file }

const deck_file = """
  id,prompt,answer
  dog,the dog,(el) perro
  but,but,pero
  speak,I speak Spanish,(yo) habl[o] español/castellano

  """

fn with_tool(scene: fn()) {
  scenarios.run(main, autostart: false, files: [("deck", deck_file)], scene)
}

fn passed(stdout: Str) -> CommandResult { CommandResult { stdout } }

fn failed(stdout: Str) -> CommandResult { CommandResult { exit_code: 1, stdout } }

fn refused(message: Str) -> CommandResult {
  CommandResult { exit_code: 2, stderr: "vocab: {message}\n" }
}

test "a correct answer and a typo both pass" with scenarios {
  with_tool(() => {
    expect run_command("mark deck speak Hablo castellano!") == passed("correct\n")
    expect run_command("mark deck dog elperro")
      == passed("typo: el perro\n  elperro for el perro (a missing space)\n")
    expect run_command("mark deck speak hbalo espanol") == passed("""
      typo: hablo español
        hbalo for hablo (two letters swapped)
        espanol for español (an accent)

      """)
  })
}

test "a wrong answer says what's wrong" with scenarios {
  with_tool(() => {
    expect run_command("mark deck speak habla") == failed("""
      wrong: hablo español
        habla for hablo (wrong ending)
        español (left out)

      """)
    expect run_command("mark deck dog pero")
      == failed("wrong: perro\n  pero for perro (a word from the card \"but\")\n")
    expect run_command("mark deck but y pato") == failed("""
      wrong: pero
        y (doesn't belong here)
        pato for pero (wrong word or spelling)

      """)
    expect run_command("mark deck but") == failed("wrong: pero\n  pero (left out)\n")
  })
}

test "the keyboard can be chosen" with scenarios {
  with_tool(() => {
    expect run_command("mark deck dog pzrro").exit_code == 1
    expect run_command("mark deck dog pzrro --keyboard azerty").exit_code == 0
  })
}

test "bad input is refused, and says where" with scenarios {
  with_tool(() => {
    expect run_command("mark none dog perro") == refused("none: no such file or folder")
    expect run_command("mark deck cat gato") == refused("deck: no card has the id cat")
    write_file("bad", "id,prompt,answer\ndog,,perro/\n")
    expect run_command("mark bad dog perro") == refused("bad: line 2: a / goes between two words")
  })
}
