// These run the real main on a simulated machine, with an analysis that plays a script.
import exec { Script }
import server/scenarios { CommandResult, run_command }

fn with_tool(scene: fn()) {
  scenarios.run(main, autostart: false, files: [("survey/names", "Ann")], scene)
}

test "a file that the analysis can do without is dropped" with scenarios {
  with_tool(() => {
    Exec.register("make", Script { steps: [:stdout("4\n")] })
    ran = run_command("survey --stdout -s names --unfenced -- make")
    expect ran.exit_code == 0
    expect ran.stdout.contains("with 0 of 1 file")
    expect ran.stdout.contains("Sensitive, and not needed:\n  names\n")
  })
}

table Mistake | arguments: Str                                | message: Str {
  no_outputs  | "survey -- make"                              | "with --output or --stdout"
  no_command  | "survey --stdout"                             | "ANALYSIS"
  no_time     | "survey --stdout --timeout 0s -- make"        | "more than 0s"
  bad_pattern | "survey -o [a -- make"                        | "'[a' isn't a valid pattern"
  bad_varies  | "survey --stdout --varies #* -- make"         | "'#*' has no ordinary character"
  save_inside | "survey --stdout --save survey/share -- make" | "apart from the project"
  save_over   | "survey --stdout --save . -- make"            | "doesn't exist yet"
  input_lost  | "survey -o n* --input names -- make"          | "--input 'names' matches no file"
  typo        | "survey --stdout -s nmaes -- make"            | "'nmaes' matches nothing"
}

test "a mistake on the command line runs nothing" with scenarios {
  mistake = each(Mistake.all)
  with_tool(() => {
    ran = run_command(mistake.arguments)
    expect ran.exit_code == 2 and ran.stdout == "" and ran.stderr.contains(mistake.message)
  })
}

test "a missing project is named" with scenarios {
  with_tool(() => {
    expect run_command("nowhere --stdout -- make")
      == CommandResult { exit_code: 1, stderr: "only-needed: nowhere: no such file or folder\n" }
  })
}

test "a pattern that has no effect is refused by name, whichever option has it" with scenarios {
  option = each("--output", "--sensitive", "--input", "--stale", "--keep")
  pattern = each("nmaes", "names/", "survey/names", "*.csv")
  with_tool(() => {
    Exec.register("make", Script { steps: [:stdout("4\n")] })
    ran = run_command("survey --stdout --unfenced {option} {pattern} -- make")
    expect ran.exit_code == if option == "--output" { 1 } else { 2 }
    expect ran.stdout == "" and ran.stderr.contains("{option} '{pattern}'")
  })
}

test "a --stale pattern that only matches an input is refused before any run" with scenarios {
  with_tool(() => {
    scenarios.write_file("survey/total", "4\n")
    expect run_command("survey -o total --stale total --stale names --unfenced -- make")
      == CommandResult {
        exit_code: 2,
        stderr: "only-needed: --stale 'names' matches no old output in the project.\n",
      }
  })
}

test "a template that has no effect is named after one run" with scenarios {
  unused = each("night#", "day1")
  with_tool(() => {
    Exec.register("make", Script { steps: [:stdout("day1\n")] })
    ran = run_command("survey --stdout --unfenced --varies day# --varies {unused} -- make")
    expect ran.exit_code == 1 and ran.stdout == ""
    expect ran.stderr.lines()[1..]
      == ["only-needed: --varies '{unused}' matches nothing in the compared outputs."]
  })
}

test "a reference that doesn't repeat points to both options, even after a late copy"
    with scenarios {
  first = each("day1", "Ann")
  with_tool(() => {
    for text in [first, "day2"] {
      Exec.register_once("make", Script { steps: [:stdout(text)] })
    }

    ran = run_command("survey --stdout --unfenced -- make")
    expect ran.exit_code == 1 and ran.stderr.contains("a second run didn't reproduce")
    expect ran.stderr.contains("--varies") and ran.stderr.contains("--ignore")
  })
}
