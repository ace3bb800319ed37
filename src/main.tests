// These tests run the real main on a simulated machine.
import file_details
import unix
import server/scenarios { CommandResult, check_all_or_nothing, check_concurrent }
import server/scenarios { read_file, read_file_bytes, run_command, write_file }
import ./helper { Statx }
import ./samples { SilentHelper }

with Statx = SilentHelper {}

fn write_kib(path: Str, kib: Size) { write_file(path, List.filled(kib * 1024, u8(1))) }

fn with_tool(scene: fn()) {
  scenarios.run(main, autostart: false, () => {
    write_kib("t/docs/a", 4)
    write_kib("t/logs/b", 4)
    scene()
  })
}

fn failure(message: Str) -> CommandResult {
  CommandResult { exit_code: 1, stderr: "spacewent: {message}\n" }
}

test "a survey is saved, and says what it saw" with scenarios {
  with_tool(() => {
    expect run_command("survey t -o mon")
      == CommandResult { stdout: "Surveyed 20.0 KiB in 2 files and 3 folders.\n" }
    expect survey_file.decode(read_file_bytes("mon") else []).total_bytes() == 20 * 1024
  })
}

test "a survey names the folders that it can't read, and exits with 3" with scenarios {
  with_tool(() => {
    file_details.chmod("t/logs", 0)
    outcome = run_command("survey t -o mon")
    expect outcome.exit_code == 3
      and outcome.stderr == "spacewent: can't see logs/ (permission denied)\n"
  })
}

test "a survey records where and when it was taken, and how full the disk was" with scenarios {
  with_tool(() => {
    start = Clock.now()
    :ok(space) = unix.FileInfo.disk_space("t") else panic("the disk is sound")
    survey_as("mon")
    heading = survey_file.decode(read_file_bytes("mon") else []).heading
    expect heading.top == io.real_path("t") and start <= heading.taken <= Clock.now()
    expect heading.disk_used_bytes + space.free == space.total
    expect heading.disk_available_bytes == space.available
  })
}

test "a mount point is named, and is no failure" with scenarios {
  with_tool(() => {
    scenarios.main_host().edit_disk(disk => disk.mount("t/logs"))
    outcome = run_command("survey t -o mon")
    expect outcome.exit_code == 0
      and outcome.stderr == "spacewent: can't see logs/ (another file system)\n"
  })
}

test "a survey replaces no file, and saves nothing if the top is missing" with scenarios {
  with_tool(() => {
    write_file("mon", "precious")
    expect run_command("survey t -o mon") == failure(`"mon": it already exists`)
    expect read_file("mon") == "precious"
    expect run_command("survey x -o fri") == failure(`"x": no such file or folder`)
    expect read_file("fri") is none
    expect run_command("survey t").exit_code == 2
  })
}

// Returns what's below the headings, which have the time in them.
fn statement_for(arguments: Str) -> Text {
  outcome = run_command("compare {arguments}")
  expect outcome.exit_code == 0 and outcome.stderr == ""
  outcome.stdout.cut_text("\n\n").1 else ""
}

fn survey_as(name: Str) { expect run_command("survey t -o {name}").exit_code == 0 }

test "two surveys are compared" with scenarios {
  with_tool(() => {
    survey_as("mon")
    write_kib("t/logs/b", 64)
    io.remove("t/docs/a")
    survey_as("fri")
    expect statement_for("mon fri") == """
      Grew          +60.0 KiB  +61,440  logs/
      Shrank         -4.0 KiB   -4,096  docs/
      Remainder           0 B        0
      Total change  +56.0 KiB  +57,344

      """
    expect statement_for("mon fri -n 1").contains("-4,096  in 1 other folder\n")
    expect run_command("compare mon fri -n 0").exit_code == 2
  })
}

test "as many folders are named as were asked for" with scenarios {
  with_tool(() => {
    survey_as("mon")
    for i in 0..9 { write_kib("t/{i}/f", 4) }
    survey_as("fri")
    expect statement_for("mon fri").count("(new)") == 5
    expect statement_for("mon fri -n 8").count("(new)") == 8
  })
}

test "up to 100 lines can be asked for" with scenarios {
  with_tool(() => {
    survey_as("mon")
    write_kib("t/docs/a", 12)
    write_kib("t/logs/b", 8)
    survey_as("fri")
    expect statement_for("mon fri --lines 100") == statement_for("mon fri")
    refusal = run_command("compare mon fri --lines 101")
    expect refusal.exit_code == 2 and refusal.stdout == "" and refusal.stderr.contains("lines")
  })
}

// Surveys the trees mon and fri, so that every file in one is new to the other. Both have the files
// in `kept`, only mon has those in `deleted`, and only fri has those in `added`.
fn survey_monday_and_friday(kept: Str, deleted: Str, added: Str, file_bytes: Size = 1) {
  for (day, own) in [("mon", deleted), ("fri", added)] {
    for path in "{kept} {own}".words() { write_file("{day}/{path}", "x".repeat(file_bytes)) }
    expect run_command("survey {day} -o {day}.survey").exit_code == 0
  }
}

fn survey_a_download() {
  survey_monday_and_friday(
    kept: "home/ann/a home/bo/a var/a",
    deleted: "old/a",
    added: "home/ann/dl/b",
  )
}

test "a folder is looked inside" with scenarios {
  with_tool(() => {
    survey_a_download()
    home = statement_for("mon.survey fri.survey --in home --lines 1")
    expect home == """
      Inside  home/

      Grew          +4.5 KiB  +4,608  home/ann/dl/ (new)
      Remainder          0 B       0
      Total inside  +4.5 KiB  +4,608
      Elsewhere     -4.5 KiB  -4,608
      Total change       0 B       0

      Note: The surveys are of different folders.

      """
    expect statement_for("mon.survey fri.survey --in {io.real_path("fri/home")}") == home
    expect statement_for("mon.survey fri.survey --in old/")
      .contains("-4,608  files directly in old/ (gone)\n")
    expect statement_for("mon.survey fri.survey --in .").starts_with("Inside  ./\n")
  })
}

test "a mount point that's looked inside is said to be one" with scenarios {
  with_tool(() => {
    write_kib("t/shm/a", 4)
    scenarios.main_host().edit_disk(disk => disk.mount("t/shm"))
    survey_as("mon")
    write_kib("t/shm/b", 50)
    survey_as("fri")
    expect statement_for("mon fri --in shm") == """
      Inside  shm/

      Remainder     0 B  0
      Total inside  0 B  0
      Elsewhere     0 B  0
      Total change  0 B  0

      Note: Mount points: 1 before, 1 after. What they cover is unknown,
      and a move to or from under one looks like shrinkage or growth.
        shm/ (still: another file system)

      """
    expect not statement_for("mon fri").contains("shm")
  })
}

test "a folder that neither survey has is refused" with scenarios {
  with_tool(() => {
    survey_a_download()
    for written in ["home/an", "var/a", "/home/ann", "{io.real_path("mon/home")}", "-x"] {
      expect run_command("compare mon.survey fri.survey --in {written}")
        == failure("\"{written}\": neither survey has that folder")
    }
  })
}

fn survey_a_cleanup() {
  survey_monday_and_friday(
    kept: "c0/a c1/a c2/a mail/a",
    deleted: "c0/b c0/c c1/b c1/c c2/b c2/c",
    added: "mail/b",
  )
}

test "growth is named first if that's asked for" with scenarios {
  with_tool(() => {
    survey_a_cleanup()
    expect not statement_for("mon.survey fri.survey --lines 3").contains("mail/")
    expect statement_for("mon.survey fri.survey --growth-first").count("/\n") == 4
    expect statement_for("--growth-first mon.survey fri.survey --lines 1") == """
      Grew            +512 B    +512  mail/
      Remainder     -3.0 KiB  -3,072  in 3 other folders
      Total change  -2.5 KiB  -2,560

      Note: The surveys are of different folders.

      """
    expect statement_for("mon.survey fri.survey --growth-first --in . -n 1").contains("  mail/\n")
    expect statement_for("mon.survey fri.survey --growth-first --in c1")
      == statement_for("mon.survey fri.survey --in c1")
  })
}

fn survey_a_cleanup_in_mail() {
  survey_monday_and_friday(
    kept: "c0/a mail/trash/a mail/u1/a mail/u2/a mail/u3/a",
    deleted: "c0/b c0/c mail/trash/b mail/trash/c mail/trash/d mail/trash/e mail/trash/f",
    added: "mail/u1/b mail/u2/b mail/u3/b",
    file_bytes: 4096,
  )
}

test "the last note says where most of the growth outside the lines is" with scenarios {
  with_tool(() => {
    survey_a_cleanup_in_mail()
    command = "mon.survey fri.survey --growth-first"
    expect statement_for("{command} --lines 1")
      .ends_with("\n\nNote: 8.0 KiB of growth is outside the Grew lines, most of it in mail/.\n")
    expect statement_for("{command} --lines 2 --in mail")
      .ends_with("\n\nNote: 4.0 KiB of growth is outside the Grew lines, most of it in mail/u3/.\n")
    expect not statement_for("{command} --in mail/trash").contains("outside")
    expect run_command("compare {command} --in mail/u4")
      == failure(`"mail/u4": neither survey has that folder`)
  })
}

test "a wrong command line is still refused with --growth-first" with scenarios {
  with_tool(() => {
    survey_a_cleanup()
    (command, exit_code, culprit) = each(
      ("compare mon.survey fri.survey --growth-first --in c9", 1, "c9"),
      ("compare mon.survey fri.survey --growth-first --lines 0", 2, "--lines"),
      ("survey fri -o sat.survey --growth-first", 2, "--growth-first"),
    )

    refusal = run_command(command)
    expect refusal.exit_code == exit_code and refusal.stdout == ""
    expect refusal.stderr.contains(culprit)
  })
}

test "a survey that can't be saved says why in one line" with scenarios {
  with_tool(() => {
    expect run_command("survey t -o nowhere/s") == failure(`"nowhere/s": no such file or folder`)
  })
}

test "a file that isn't a whole survey is refused" with scenarios {
  with_tool(() => {
    survey_as("mon")
    write_file("cut", (read_file_bytes("mon") else [])[..40])
    expect run_command("compare mon cut") == failure(`"cut": the survey is damaged`)
    expect run_command("compare t/docs/a mon") == failure(`"t/docs/a": it isn't a survey`)
    expect run_command("compare mon x") == failure(`"x": no such file or folder`)
  })
}

test "surveys in reverse order are compared inside a folder whose name has an escape"
    with scenarios {
  with_tool(() => {
    for path in [`mon/a\b/f`, `fri/a\b/f`, `fri/a\b/g`] { write_kib(path, 4) }
    expect run_command("survey mon --out mon.survey").exit_code == 0
    expect run_command("survey --out fri.survey fri/").exit_code == 0
    expect statement_for(`fri.survey mon.survey -n 1 --in 'a\\b'`) == """
      Inside  a\\\\b/

      Shrank        -4.0 KiB  -4,096  files directly in a\\\\b/
      Remainder          0 B       0
      Total inside  -4.0 KiB  -4,096
      Elsewhere          0 B       0
      Total change  -4.0 KiB  -4,096

      Note: The surveys are of different folders.

      Note: The second survey is the older one, so growth is shown as shrinkage.

      """
    expect run_command(`compare mon.survey fri.survey --in 'a\b'`)
      == failure(`"a\b": neither survey has that folder`)
  })
}

test "a survey that's cut short is told from one of another version" with scenarios {
  with_tool(() => {
    survey_as("mon")
    write_file("cut", "spacewent survey\nlayout 28 Vw9")
    write_file("other", "spacewent survey\nlayout 28 Vw9Q")
    expect run_command("compare mon cut") == failure(`"cut": the survey is damaged`)
    expect run_command("compare mon other")
      == failure(`"other": the survey was saved by another version of this program`)
  })
}

test "a short text file is neither a survey nor a folder to survey" with scenarios {
  with_tool(() => {
    survey_as("fri")
    write_file("notes.txt", "not a survey\n")
    expect run_command("compare notes.txt fri") == failure(`"notes.txt": it isn't a survey`)
    expect run_command("survey notes.txt -o sat") == failure(`"notes.txt": it isn't a folder`)
    expect read_file("sat") is none
  })
}

test "whatever fails, a survey is saved whole or not at all" with scenarios {
  with_tool(() => {
    // A survey records how full the disk is, rounded up. On an empty disk, the draft that a killed
    // run leaves would take that from 0% to 1%.
    survey_as("sun")

    // The folder is empty because a read error below the top rightly gives a different survey.
    io.make_folders("empty")
    check_all_or_nothing("survey empty -o mon", reads: ["compare sun mon"])
  })
}

test "two surveys to one file act as if one ran after the other" with scenarios {
  with_tool(() => check_concurrent("survey t/docs -o mon", "survey t/logs -o mon"))
}
