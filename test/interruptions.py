#!/usr/bin/env python3
# Sits exams in the built program, $PROGRAM, on a pseudo-terminal, with real clocks and signals.
import fcntl, json, os, pty, random, re, select, signal, struct, subprocess, termios, time

PROGRAM = os.environ["PROGRAM"]
GO_ON, CLOSE_SECTION, TAKE_SPARE, QUIT, REDRAW = "\x07", "\x18\x19", "\x0e\x19", "\x11", "\x0c"
KEEP, TAKE_REFUND = "\x0b\x19", "\x12\x19"
LIST, PAGE_DOWN = "\x0f", "\x1b[6~"


class Student:
    def __init__(self, folder):
        self.terminal, other_end = pty.openpty()
        fcntl.ioctl(other_end, termios.TIOCSWINSZ, struct.pack("HHHH", 24, 120, 0, 0))
        self.process = subprocess.Popen(
            [PROGRAM, "sit", folder], stdin=other_end, stdout=other_end, stderr=other_end,
            env={**os.environ, "TERM": "xterm"}, start_new_session=True)
        os.close(other_end)

    def __enter__(self):
        return self

    def __exit__(self, *_):
        self.process.kill()
        self.process.wait()
        os.close(self.terminal)

    # Types the keys, and returns the first match of the pattern in what's written after them.
    def exchange(self, keys, pattern=""):
        unsent, output, deadline = keys.encode(), b"", time.monotonic() + 60
        while time.monotonic() < deadline:
            to_write = [self.terminal] if unsent else []
            readable, writable, _ = select.select([self.terminal], to_write, [], 0.1)
            if writable:
                unsent = unsent[os.write(self.terminal, unsent[:1024]):]
            if readable:
                output += os.read(self.terminal, 65536)
            # A space may be drawn by moving the cursor.
            text = re.sub(r"(\x1b\[[0-9;?]*[a-zA-Z]| )+", " ", output.decode(errors="replace"))
            if not unsent and (found := re.search(pattern, text)):
                return found.group()
        raise AssertionError(f"{pattern!r} never appeared in {text[-2000:]!r}")

    # Only changed cells are drawn, so this asks for the whole screen until the pattern is on it.
    def press(self, keys, pattern):
        self.exchange(keys)
        for _ in range(300):
            screen = self.exchange(REDRAW, r"(?s)Trial.*Ctrl-Q quit")
            if re.search(pattern, screen):
                return
            time.sleep(0.1)
        raise AssertionError(f"{pattern!r} never appeared in {screen!r}")

    def go_on(self):
        self.exchange("", "Ctrl-G")
        self.press(GO_ON, r"Riddle 0\.")


def issue(folder, count, outages, padding=""):
    questions = [{"id": f"q{n}", "topic": "t", "points": 1, "text": f"Riddle {n}. {padding}"}
                 for n in range(2 * count)]
    with open("exam.json", "w") as file:
        json.dump({"title": "Trial", "outages": outages, "students": {"bo": {}},
                   "sections": [{"title": "One", "time": "1h", "questions": questions[:count]}],
                   "spares": questions[count:]}, file)
    subprocess.run([PROGRAM, "issue", "exam.json", "bo", folder], check=True)


def report(folder):
    return subprocess.check_output([PROGRAM, "report", folder], text=True)


def kills_lose_no_answer_and_gain_no_time():
    issue("killed", 1, {"allowance": "10m"})
    kills, typed, before_start, after_start = 8, "", time.monotonic(), None
    for turn in range(kills):
        with Student("killed") as student:
            student.go_on()
            after_start = after_start or time.monotonic()
            student.press(f"w{turn}.", rf"w{turn}\..*╯ Saved")
            typed += f"w{turn}."
            time.sleep(random.random())
        assert f"> {typed}\n" in report("killed"), report("killed")

    with Student("killed") as student:
        student.go_on()
        before_end = time.monotonic()
        student.press(CLOSE_SECTION, "The exam is over")
        after_end = time.monotonic()

    text = report("killed")
    minutes, seconds = re.search(r"closed, (\d+):(\d+) of", text).groups()
    used = int(minutes) * 60 + int(seconds)
    assert int(before_end - after_start) <= used <= after_end - before_start, text
    assert text.count("The runner was killed") == kills and "Refunded: 0:00" in text, text


def a_frozen_runner_takes_no_late_answer():
    issue("frozen", 1, {"allowance": "1s", "min_length": "1s", "causes": ["freeze"]})
    with Student("frozen") as student:
        student.go_on()
        with Student("frozen") as rival:
            rival.exchange("", "already running")

        student.process.send_signal(signal.SIGSTOP)
        time.sleep(7)
        student.exchange("thought of it")
        student.process.send_signal(signal.SIGCONT)
        student.press("", "The runner was frozen")
        student.press(GO_ON, r"Riddle 1\.")
        student.exchange(QUIT, "still running")
        assert student.process.wait(10) == 0

    text = report("frozen")
    assert "Refunded: 0:01 of 0:01" in text and "replaced by q1" in text, text
    assert "thought" not in text, text


def a_very_large_exam_works():
    outages = {"allowance": "10m", "min_length": "1s", "causes": ["kill"]}
    issue("large", 2000, outages, padding="word " * 200)
    essay = "An essay. " * 10_000
    with Student("large") as student:
        student.go_on()
        student.press(f"\x1b[200~{essay}\x1b[201~\t", r"Riddle 1\.")
        student.press("a draft", "Saved as a draft")
    assert essay in report("large")

    time.sleep(7)
    with Student("large") as student:
        student.exchange("", "Ctrl-G")
        student.press(GO_ON, "Press Ctrl-N")
        assert "Replaced questions" not in report("large")
        student.press(TAKE_SPARE, r"Riddle 2000\.")
    counted, replaced = report("large").split("Replaced questions")
    assert essay in counted and "> a draft\n" in replaced


def a_choice_stands_through_kills_in_a_very_large_exam():
    outages = {"allowance": "10m", "min_length": "1s", "causes": ["kill"], "keep": "same_boot"}
    issue("chosen", 2000, outages, padding="word " * 200)
    with Student("chosen") as student:
        student.go_on()
        student.press("an answer\ta draft", "Saved as a draft")

    time.sleep(7)
    for _ in range(2):
        with Student("chosen") as student:
            student.exchange("", "Ctrl-K")
            student.press(GO_ON, "Question 1.2 is locked as a draft")
        assert "A CHOICE IS OPEN" in report("chosen")

    with Student("chosen") as student:
        student.exchange("", "Ctrl-K")
        student.press(KEEP + " that goes on", "a draft that goes on.*Saved as a draft")
    text = report("chosen")
    assert text.count("turned down") == 3 and "Refunded: 0:00" in text and "locked" not in text

    time.sleep(7)
    with Student("chosen") as student:
        student.exchange("", "Ctrl-K")
        student.press(TAKE_REFUND, "Press Ctrl-N")
    text = report("chosen")
    assert "took the refund" in text, text
    assert "> an answer\n" in text and "> a draft that goes on\n" in text, text


def the_list_reaches_the_end_of_a_very_large_exam():
    issue("listed", 2000, {"allowance": "10m"}, padding="word " * 200)
    with Student("listed") as student:
        student.go_on()
        student.press("a draft" + LIST, r"> 1\.1 1 point draft Riddle 0\.")
        student.press(PAGE_DOWN * 110, r"> 1\.2000 1 point no answer \(not opened yet\)")
        assert report("listed").count("Riddle") == 1
        student.press("\rthe last" + LIST, r"> 1\.2000 1 point draft")

    text = report("listed")
    assert "> a draft\n" in text and "> the last\n" in text and text.count("never shown") == 1998
    with Student("listed") as student:
        student.exchange("", "Ctrl-G")
        student.press(GO_ON, "Question 2000 of 2000.*Saved as a draft")


for check in [kills_lose_no_answer_and_gain_no_time, a_frozen_runner_takes_no_late_answer,
              a_very_large_exam_works, a_choice_stands_through_kills_in_a_very_large_exam,
              the_list_reaches_the_end_of_a_very_large_exam]:
    started = time.monotonic()
    check()
    print(f"{check.__name__}: {time.monotonic() - started:.1f} s")
