// These tests run the real main on a simulated machine.
import file_details
import server/scenarios { CommandResult, check_all_or_nothing, check_concurrent }
import server/scenarios { read_file, read_file_bytes, run_command, write_file }

fn write_kib(path: Str, kib: Size) { write_file(path, List.filled(kib * 1024, u8(1))) }

fn with_tool(scene: fn()) {
  scenarios.run(main, autostart: false, () => {
    write_kib("t/docs/a", 4)
    write_kib("t/logs/b", 4)
    scene()
  })
}

fn failure(message: Str) -> CommandResult {
  CommandResult { exit_code: 1, stderr: "spacewent: {message}\n" }
}

test "a survey is saved, and says what it saw" with scenarios {
  with_tool(() => {
    expect run_command("survey t -o mon")
      == CommandResult { stdout: "Surveyed 20.0 KiB in 2 files and 3 folders.\n" }
    expect survey_file.decode(read_file_bytes("mon") else []).total_bytes() == 20 * 1024
  })
}

test "a survey names the folders that it can't see" with scenarios {
  with_tool(() => {
    file_details.chmod("t/logs", 0)
    outcome = run_command("survey t -o mon")
    expect outcome.exit_code == 0
      and outcome.stderr == "spacewent: can't see logs/ (permission denied)\n"
  })
}

test "a survey replaces no file, and saves nothing if the top is missing" with scenarios {
  with_tool(() => {
    write_file("mon", "precious")
    expect run_command("survey t -o mon") == failure(`"mon": it already exists`)
    expect read_file("mon") == "precious"
    expect run_command("survey x -o fri") == failure(`"x": no such file or folder`)
    expect read_file("fri") is none
    expect run_command("survey t").exit_code == 2
  })
}
