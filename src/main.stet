// The command line of examclock.
import cli
import io
import printf
import screen_io { ScreenIo }
import system
import terminal
import unix { Terminal }
import extra/term_ui as ui
import ./exam { Exam }
import ./machine { Machine }
import ./millis { clock_text }
import ./paper { all_differ }
import ./report
import ./runner { Runner }
import ./screen { Screen }
import ./sitting { Sitting }
import ./storage

// Runs a timed exam that survives outages.
data Options { command: Command }

type Command =
  | check(exam: cli.File)                                   // check an exam file
  | issue(exam: cli.File, student: Text, folder: cli.File)  // make a student's folder
  | sit(folder: cli.File)                                   // take the exam, or go on with it
  | report(folder: cli.File)                                // print answers and interruptions

Options is cli.Cli { command as "COMMAND" }

// Nothing else can write over a sitting or remove it.
claim never uses files except [files.read, io.lock, storage.create, storage.save]

// No sitting is issued with a question in it twice, so a spare can't be one that was seen
// elsewhere.
claim before storage.create(_, issued) { all_differ(issued.sheet.questions()) }

data Failure { message: Text }

fn read_exam(path: Path) -> Exam {
  source = io.read(path) catch e { fail Failure { message: "{e}" } }
  Exam.parse(source) catch e { fail Failure { message: "{path.display()}: {e.reason}" } }
}

fn print_line(line: Str) { Console.print(printf.replace_control_chars(line)) }

fn check(path: Path) {
  checked = read_exam(path)
  for student in checked.student_names() {
    paper = checked.paper_for(student) else panic("a listed student has a paper")
    times = paper.sections.map(section => "{section.title} {clock_text(section.time)}")
    print_line("{student}: {times.join(", ")}, breaks {clock_text(paper.breaks)}")
  }

  for id in checked.ids_without_spare() {
    print_line("warning: {id} has no spare of its own, so an outage may go unrefunded")
  }

  if checked.keep() is :any_boot {
    print_line("warning: under any_boot, a date that's set back can gain a student time")
  }
}

fn issue(path: Path, student: Str, folder: Path) {
  paper = read_exam(path).paper_for(student)
    else fail Failure { message: "{path.display()} doesn't list a student named {student}" }
  storage.create(folder, Sitting.new(paper)) catch e {
    fail Failure { message: "can't issue the exam: {e}" }
  }
}

fn load(folder: Path) -> storage.Loaded {
  storage.load(folder) catch e {
    fail Failure {
      message: match e {
        io.Error(reason) => "can't read the sitting: {reason}"
        storage.Damaged(_) => "the sitting in {folder.display()} is damaged"
      },
    }
  }
}

fn sit(folder: Path) {
  if not Terminal.is_terminal(:input) or not Terminal.is_terminal(:output) {
    fail Failure { message: "the exam needs a terminal" }
  }

  // The kernel releases this however the runner ends, so a crash leaves nothing to clean up.
  _lock = io.lock("{folder}/", 0s) catch e {
    if e.reason is :busy { fail Failure { message: "this exam is already running" } }
    fail Failure { message: "can't open the sitting: {e}" }
  }

  machine = Machine.identify() catch e { fail Failure { message: "can't identify this boot: {e}" } }
  loaded = load(folder)
  var screen = Screen {
    acknowledged: loaded.sitting.interruptions.size,
    runner: Runner.resume(loaded.file, machine, loaded.sitting),
  }

  (ending, received) = terminal.full_screen(5s, full => with ScreenIo = full.io() {
    ui.run_without_undo(
      ui.Options { uses_mouse: false },
      (edit provider) => with ui.View = edit provider { screen.show() },
    )
  }) catch e {
    fail Failure { message: "can't use the terminal: {e}" }
  }

  // This takes effect when main returns.
  if received is some(signal) { Signals.exit_with_signal(signal) }

  // Even a shutdown or a closed window leaves time to save what was typed last.
  screen.runner.act(if ending is :quit { :quit } else { :mark })
  if screen.runner.trouble is some(trouble) {
    fail Failure { message: "the latest changes weren't saved: {trouble.reason()}" }
  }

  if screen.runner.time_left() is not none {
    Log.line("Your answers are saved, but the exam isn't over, and its clock is still running.")
  }
}

fn print_report(folder: Path) {
  sitting = load(folder).sitting
  io.write_stdout(report.text(sitting)) catch e {
    fail Failure { message: "the report is incomplete: {e}" }
  }
}

fn run(command: Command) {
  match command {
    :check(file) => check(file.path())
    :issue(file, student, folder) => issue(file.path(), student, folder.path())
    :sit(folder) => sit(folder.path())
    :report(folder) => print_report(folder.path())
  }
}

fn main() -> u8 {
  options = cli.read<Options>("examclock") catch e { return cli.report(e) }
  run(options.command) catch failure {
    return io.report(1, "examclock: {system.unquoted_line(failure.message)}")
  }

  0
}
