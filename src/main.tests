// These tests run the real main on a simulated machine.
import server/scenarios { CommandResult, run_command, write_file }
import ./samples

fn with_exam(scene: fn()) {
  scenarios.run(main, autostart: false, files: [("exam.json", samples.exam_json())], scene)
}

test "check lists each student's times" with scenarios {
  with_exam(() => {
    expect run_command("check exam.json") == CommandResult {
      stdout: """
        ann: Numbers 15:00, Systems 30:00, breaks 10:00
        bo: Numbers 10:00, Systems 20:00, breaks 5:00

        """,
    }
  })
}

test "check warns of a question that has no spare" with scenarios {
  with_exam(() => {
    write_file(
      "exam.json",
      samples.exam_json().replace(`"hex-2", "topic": "hex"`, `"hex-2", "topic": "octal"`),
    )
    expect run_command("check exam.json").stdout.contains("warning: hex-1 has no spare")
  })
}

test "check says what's wrong with a file" with scenarios {
  with_exam(() => {
    expect run_command("check x")
      == CommandResult { exit_code: 1, stderr: "examclock: \"x\": no such file or folder\n" }

    write_file("exam.json", samples.exam_json().replace("bin-2", "bin-1"))
    expect run_command("check exam.json") == CommandResult {
      exit_code: 1,
      stderr: "examclock: exam.json: two questions have the id bin-1\n",
    }
  })
}
