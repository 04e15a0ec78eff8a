// The command line of examclock.
import cli
import io
import printf
import system
import ./exam { Exam }
import ./millis { clock_text }
import ./report
import ./sitting { Sitting }
import ./storage

// Runs a timed exam that survives outages.
data Options { command: Command }

type Command =
  | check(exam: cli.File)     // check an exam file, and list each student's times
  // make the folder that a student takes home
  | report(folder: cli.File)  // print the answers and the interruptions
  | issue(exam: cli.File, student: Text, folder: cli.File)

Options is cli.Cli { command as "COMMAND" }

data Failure { message: Text }

fn read_exam(path: Path) -> Exam {
  source = io.read(path) catch e { fail Failure { message: "{e}" } }
  Exam.parse(source) catch e { fail Failure { message: "{path.display()}: {e.reason}" } }
}

fn print_line(line: Str) { Console.print(printf.replace_control_chars(line)) }

fn check(path: Path) {
  checked = read_exam(path)
  for student in checked.student_names() {
    paper = checked.paper_for(student) else panic("a listed student has a paper")
    times = paper.sections.map(section => "{section.title} {clock_text(section.time)}")
    print_line("{student}: {times.join(", ")}, breaks {clock_text(paper.breaks)}")
  }

  for id in checked.ids_without_spare() {
    print_line("warning: {id} has no spare of its own, so an outage may go unrefunded")
  }
}

fn issue(path: Path, student: Str, folder: Path) {
  paper = read_exam(path).paper_for(student)
    else fail Failure { message: "{path.display()} doesn't list a student named {student}" }
  storage.create(folder, Sitting.new(paper)) catch e {
    fail Failure { message: "can't issue the exam: {e}" }
  }
}

fn load(folder: Path) -> Sitting {
  storage.load(folder) catch e {
    fail Failure {
      message: match e {
        io.Error(reason) => "can't read the sitting: {reason}"
        storage.Damaged(_) => "the sitting in {folder.display()} is damaged"
      },
    }
  }
}

fn print_report(folder: Path) {
  sitting = load(folder)
  io.write_stdout(report.text(sitting)) catch e {
    fail Failure { message: "the report is incomplete: {e}" }
  }
}

fn run(command: Command) {
  match command {
    :check(file) => check(file.path())
    :issue(file, student, folder) => issue(file.path(), student, folder.path())
    :report(folder) => print_report(folder.path())
  }
}

fn main() -> u8 {
  options = cli.read<Options>("examclock") catch e { return cli.report(e) }
  run(options.command) catch failure {
    return io.report(1, "examclock: {system.unquoted_line(failure.message)}")
  }

  0
}
