import tasks
import unix { FakeProcess, Process }
import ./report
import ./samples
import ./student { disk_with_boot_id, saved_sitting }

with Fs, Disk, FileInfo, FileControl = disk_with_boot_id(), Process = FakeProcess.new()

fn resumed() -> Runner {
  loaded = storage.load("desk")
  Runner.resume(loaded.file, Machine.identify(), loaded.sitting)
}

fn begun() -> Runner {
  storage.create("desk", Sitting.new(samples.paper_for("bo")))
  var runner = resumed()
  runner.act(:proceed)
  runner
}

fn Runner.work(edit self, time: Duration) {
  end = Clock.monotonic() + time
  while Clock.monotonic() < end {
    _ = tasks.sleep(min(500ms, end - Clock.monotonic()))
    @keep_time()
  }
}

test "a draft is saved with the next mark, and isn't called saved until then" {
  var runner = begun()
  runner.draft = "11"
  runner.work(500ms)
  expect not runner.is_draft_saved() and saved_sitting().sheet.items[0].answer == ""

  runner.work(1s)
  on_disk = saved_sitting()
  expect runner.is_draft_saved() and on_disk.sheet.items[0].answer == "11"
  expect 1000 <= on_disk.timer.used <= 1500 and on_disk.interruptions.is_empty()
}

test "what's typed just before the section runs out is kept" {
  var runner = begun()
  runner.work(599_500ms)
  runner.draft = "1101"
  runner.work(500ms)
  on_disk = saved_sitting()
  expect on_disk.timer.phase is :on_break and on_disk.sheet.items[0].answer == "1101"
}

test "a closed lid is noticed before the next key, and the draft stays with its own question" {
  var runner = begun()
  runner.draft = "11"
  Process.time_asleep += 1m
  runner.keep_time()
  runner.act(:proceed)
  on_disk = saved_sitting()
  expect on_disk.interruptions[0].gap.cause is :sleep and on_disk.refunded() == 60_000
  expect on_disk.sheet.items[0].answer == "11" and on_disk.current() == 0 and runner.draft == "11"
}

test "a key that closes one section can't close the next" {
  var runner = begun()
  _ = tasks.sleep(16m)
  runner.act(:close_section)
  expect saved_sitting().timer.open_section() == 1
}

test "while the disk is full nothing is shown, and afterward the wait is in the account" {
  var runner = begun()
  runner.draft = "1101"
  Fs.free_bytes = 0
  runner.work(30s)
  expect runner.saved() is none and not runner.is_draft_saved()

  Fs.free_bytes = 1_000_000
  runner.work(1s)
  on_disk = saved_sitting()
  expect runner.is_draft_saved() and on_disk.sheet.items[0].answer == "1101"
  expect on_disk.interruptions.map(each => each.gap.cause) == [:freeze]
    and on_disk.timer.used >= 30_000
}

type Seconds = Int where 6 <= it <= 200

type Event =
  | type_more
  | work
  | act(Action)
  | close_lid(Seconds)
  | freeze(Seconds)
  | fill_disk(Seconds)
  | kill(Seconds)

type Events = List<Event> where it.size <= 20

// This goes all the way from the keys and the system's clocks to the report of what's on the disk.
test "the report has each answer that was called saved, and each interruption" (events: Events) {
  var runner = begun(), called_saved = Map<Text, Text>(), causes = List<Text>()
  start = machine.uptime()
  for turn, event in events {
    if not runner.sitting.timer.is_running() { break }
    match event {
      :type_more => if runner.sitting.current() is some(index) {
        if runner.sitting.sheet.items[index].is_editable() { runner.draft += "w{turn}." }
      }
      :work => runner.work(1500ms)
      :act(action) => runner.act(action)
      :close_lid(seconds) => {
        Process.time_asleep += 1s * seconds
        causes.push("was asleep")
      }
      :freeze(seconds) => {
        _ = tasks.sleep(1s * seconds)
        causes.push("was frozen")
      }
      :fill_disk(seconds) => {
        Fs.free_bytes = 0
        runner.act(:mark)
        _ = tasks.sleep(1s * seconds)
        Fs.free_bytes = 1_000_000_000
        causes.push("was frozen")
      }
      :kill(seconds) => {
        _ = tasks.sleep(1s * seconds)
        has_quit = saved_sitting().mark?.has_quit == true
        runner = resumed()
        causes.push(if has_quit { "student quit" } else { "was killed" })
      }
    }

    runner.keep_time()
    if runner.is_draft_saved() and runner.sitting.current() is some(index) and runner.draft != "" {
      called_saved[runner.sitting.sheet.items[index].question.text] = runner.draft
    }

    on_disk = saved_sitting()
    text = report.text(on_disk)
    for question, answer in called_saved { expect text.contains("{question}\n    > {answer}") }

    told = text.lines().filter_map(
      line => copy ["was asleep", "was frozen", "was killed", "student quit"].first_where(
        cause => line.contains(cause)
      )
    )
    expect told == causes

    // At most the wait for the next mark is missing from the account.
    timer = on_disk.timer
    unaccounted = machine.uptime()
      - start
      - (timer.closed.sum() + timer.used + timer.break_used + on_disk.refunded())
    if timer.is_running() { expect 0 <= unaccounted <= 1000 }
  }
}
