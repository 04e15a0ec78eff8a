// These tests run the real main on a simulated machine.
import server/scenarios {
  CommandResult, check_all_or_nothing, read_file_bytes, run_command, write_file,
}
import ./samples

fn with_exam(scene: fn()) {
  scenarios.run(main, autostart: false, files: [("exam.json", samples.exam_json())], scene)
}

test "a wrong command line exits with 2, and points to --help" with scenarios {
  with_exam(() => {
    refused = run_command(each("", "mark x", "issue exam.json bo"))
    expect refused.exit_code == 2 and refused.stdout == "" and refused.stderr.contains("--help")
  })
}

test "check lists each student's times" with scenarios {
  with_exam(() => {
    expect run_command("check exam.json") == CommandResult {
      stdout: """
        ann: Numbers 15:00, Systems 30:00, breaks 10:00
        bo: Numbers 10:00, Systems 20:00, breaks 5:00

        """,
    }
  })
}

test "check warns of a question that has no spare" with scenarios {
  with_exam(() => {
    write_file(
      "exam.json",
      samples.exam_json().replace(`"hex-2", "topic": "hex"`, `"hex-2", "topic": "octal"`),
    )
    expect run_command("check exam.json").stdout.contains("warning: hex-1 has no spare")
  })
}

test "check warns of any_boot alone, and refuses an unknown keep" with scenarios {
  with_exam(() => {
    plain = run_command("check exam.json")
    write_file("exam.json", samples.exam_json_with("same_boot"))
    expect run_command("check exam.json") == plain

    write_file("exam.json", samples.exam_json_with("any_boot"))
    expect run_command("check exam.json") == CommandResult {
      stdout: plain.stdout
        + "warning: under any_boot, a date that's set back can gain a student time\n",
    }

    write_file("exam.json", samples.exam_json_with("sometimes"))
    expect run_command("check exam.json").exit_code == 1
  })
}

test "check says what's wrong with a file" with scenarios {
  with_exam(() => {
    expect run_command("check x")
      == CommandResult { exit_code: 1, stderr: "examclock: \"x\": no such file or folder\n" }

    write_file("exam.json", samples.exam_json().replace("bin-2", "bin-1"))
    expect run_command("check exam.json") == CommandResult {
      exit_code: 1,
      stderr: "examclock: exam.json: two questions have the id bin-1\n",
    }
  })
}

test "check refuses two questions that differ only in indentation" with scenarios {
  with_exam(() => {
    source = samples.exam_json()
      .replace("Write 13 in binary.", `if x:\n    f()\n    g()`)
      .replace("Write 22 in binary.", `if x:\n    f()\ng()`)
    write_file("exam.json", source)
    expect run_command("check exam.json") == CommandResult {
      exit_code: 1,
      stderr: "examclock: exam.json: questions bin-1 and bin-2 have the same text\n",
    }
  })
}

test "issue makes a sitting for a listed student, and never overwrites one" with scenarios {
  with_exam(() => {
    expect run_command("issue exam.json cy desk") == CommandResult {
      exit_code: 1,
      stderr: "examclock: exam.json doesn't list a student named cy\n",
    }

    expect run_command("issue exam.json bo desk") == CommandResult {}
    issued = read_file_bytes("desk/sitting")
    expect run_command("issue exam.json ann desk").exit_code == 1
    expect issued is not none and read_file_bytes("desk/sitting") == issued
  })
}

test "whatever fails, a sitting is issued whole or not at all" with scenarios {
  with_exam(() => check_all_or_nothing("issue exam.json bo desk"))
}

test "report reads a sitting, and refuses one that's missing or damaged" with scenarios {
  with_exam(() => {
    expect run_command("report desk").stderr.contains("no such file or folder")

    _ = run_command("issue exam.json ann desk")
    expect run_command("report desk").stdout
      .contains("Student: ann\nNOT STARTED.\nBreaks: 0:00 of 10:00")

    write_file("desk/sitting", "shopping list")
    expect run_command("report desk")
      == CommandResult { exit_code: 1, stderr: "examclock: the sitting in desk is damaged\n" }
  })
}
