// These tests run `run` on a simulated machine, whose shells play scripts. test/jobs.py has real
// ones.
import exec { Script, ScriptStep }
import server/scenarios {
  CommandResult, check_concurrent, main_host, read_file, read_file_bytes, run_command,
  start_command, wait, write_file,
}
import sim
import unix { SignalKind }
import ./harness { with_bare_tool }

with scenarios

fn define(command: Str, steps: [ScriptStep], code: Int = 0) {
  Exec.register("/bin/sh", Script { steps, code }, [command])
}

fn commands_run() -> List<Text> { Exec.calls.map(words => words[2]) }

fn viewed(exit_code: Int) -> List<Text> {
  shown = run_command("view s")
  expect shown.exit_code == exit_code
  shown.stdout.lines().map(line => copy line)
}

test "jobs start in order as there's room, and a failure stops no other" {
  with_bare_tool(() => {
    define("slow", [:stdout("one "), :sleep(9s), :stdout("done\n")])
    define("bad", [:sleep(1s), :stderr("FAIL\n")], code: 3)
    define("good", [:stdout("ok\n")])
    expect run_command("run --jobs 2 -o s", input: "# a build\r\nw: slow\r\n\nw: bad\nnext: good")
      == CommandResult { exit_code: 4 }
    expect Exec.calls[0] == ["/bin/sh", "-c", "slow"]
    expect viewed(0) == [
      "[2 w err] FAIL",
      "[2 w exit] 3",
      "[3 next out] ok",
      "[3 next exit] 0",
      "[1 w out] one done",
      "[1 w exit] 0",
    ]
  })
}

test "four jobs run at once by default, and their output is written as they go" {
  with_bare_tool(() => {
    define("hang", [:stdout("waiting"), :sleep(2s)])
    is_saved = each(false, true)
    running = start_command(
      if is_saved { "run -o s" } else { "run -" },
      piped_input: "a: hang\n".repeat(5).bytes,
    )
    wait(250ms)
    if not is_saved { write_file("s", running.stdout_bytes()) }
    expect viewed(3).count(line => line.ends_with("waiting")) == 4
    expect running.wait_for_exit(5s) == 0 and commands_run().size == 5
  })
}

test "a list with no jobs succeeds, and replaces a longer file" {
  with_bare_tool(() => {
    write_file("s", "old".repeat(100))
    expect run_command("run -o s", input: each("", "# nothing\n")) == CommandResult {}
    expect viewed(0).is_empty()
  })
}

test "unless the list and the options are good, nothing starts and no file changes" {
  (arguments, message) = each(
    ("bad -o s", "line 3: expected NAME: COMMAND"),
    ("missing -o s", "no such file"),
    ("s -o ./s", "--out would overwrite the list"),
    ("good -o missing/s", "no such file"),
    ("good -o s --jobs 0", "--jobs"),
    ("good -o s --timeout 0", "--timeout"),
    ("good -o s --timeout 1.5", "--timeout"),
    ("good -o s --retries -1", "--retries"),
    ("good -o s --turn 0", "--turn"),
    ("good -o s --rate 1", "--rate"),
  )

  with_bare_tool(() => {
    write_file("bad", "a: make\n\nmake all\n")
    for file in ["good", "s"] { write_file(file, "a: make\n") }
    refused = run_command("run {arguments}")
    expect refused.exit_code == 2 and refused.stderr.contains(message)
    expect run_command("run good", has_terminal: true).exit_code == 2
    expect commands_run().is_empty() and read_file("s") == "a: make\n"
  })
}

test "a command that can't start is an unfinished job" {
  with_bare_tool(() => {
    Exec.only_scripts = true
    define("good", [])
    expect run_command("run -o s", input: "a: unknown\nb: good") == CommandResult {
      exit_code: 4,
      stderr: "jobmux: a couldn't start: no such file or folder\n",
    }

    expect viewed(1) == ["[2 b exit] 0", "[1 a unfinished] no exit frame"]
  })
}

test "jobs that all have room start in the list's order" {
  with_bare_tool(() => {
    commands = List.filled_by(20, number => "echo {number}")
    for command in commands { define(command, []) }
    list = commands.map(command => "a: {command}\n").join("")
    expect run_command("run -o s --jobs {each(3, 20, Int.max_value())}", input: list)
      == CommandResult {}
    expect commands_run() == commands
  })
}

test "each job has its own timeout, and keeps what it wrote until it was killed" {
  with_bare_tool(() => {
    steps: List<ScriptStep> = [:sleep(2500ms), :stdout("late"), :sleep(1s), :stdout("too late")]
    Exec.register("/bin/sh", Script { steps, ignores_signals: true }, ["deaf"])
    define("in time", [:sleep(1500ms)])
    expect run_command("run --jobs 1 --timeout 2 -o s", input: "a: deaf\nb: in time").exit_code == 4
    expect Exec.signals == [:term, :kill, :kill]
    expect viewed(1)
      == ["[1 a out, no newline] late", "[2 b exit] 0", "[1 a unfinished] no exit frame"]
  })
}

test "the longest timeout is as good as none" {
  with_bare_tool(() => {
    define("good", [:sleep(1s)])
    expect run_command("run --timeout {Int.max_value()} -o s", input: "a: good").exit_code == 0
  })
}

type Fate = passes | fails_with_3 | hangs
type Few = Int where 0 <= it <= 3
type Tries = List<Fate> where it.size <= 3
type Lines = List<Tries> where it.size <= 5

table Fate.ending(self) -> Str {
  :passes       => "exit] 0"
  :fails_with_3 => "exit] 3"
  :hangs        => "unfinished] no exit frame"
}

fn Fate.script(self, output: Str) -> Script {
  Script {
    steps: [:stdout(output), :sleep(if self is :hangs { 9s } else { 10ms })],
    code: if self is :fails_with_3 { 3 } else { 0 },
  }
}

// Each line has the fates of its first tries, and any later try passes.
test "each try is a job of its own, and only each line's last decides the exit code" (
  lines: Lines,
  more_jobs: Few,
  retries: Few,
) {
  with_bare_tool(() => {
    var list = "", expected = List<Text>(), succeeds_overall = true
    for at, fates in lines {
      list.add("n{at}: line {at}\n")
      for number in 0..=retries {
        fate = fates.get(number) else Fate.passes
        Exec.register_once("/bin/sh", fate.script("try {number}\n"), ["line {at}"])
        expected.push("n{at} out] try {number}, n{at} {fate.ending()}")
        if fate is :passes { break }
        if number == retries { succeeds_overall = false }
      }
    }

    ran = run_command(
      "run -o s --timeout 1 --jobs {1 + more_jobs} --retries {retries}",
      input: list,
    )
    expect ran == CommandResult { exit_code: if succeeds_overall { 0 } else { 4 } }
    shown = viewed(if expected.any(job => job.contains("unfinished")) { 1 } else { 0 })
    jobs = List.filled_by(expected.size, at => {
      shown.filter_map(line => copy line.strip_prefix("[{at + 1} ")).join(", ")
    })

    expect shown.size == 2 * jobs.size
    expect (if more_jobs == 0 { jobs } else { jobs.sorted() }) == expected
  })
}

fn each_signal() -> SignalKind { each(SignalKind.int, SignalKind.term, SignalKind.hup) }

test "a signal stops the jobs, starts no more, and leaves a stream with no end mark" {
  with_bare_tool(() => {
    define("done", [:stdout("ok\n")])
    define("hang", [:stdout("waiting"), :sleep(1m)])
    steps: List<ScriptStep> = [:sleep(1500ms), :stdout("late\n"), :sleep(1m)]
    Exec.register("/bin/sh", Script { steps, ignores_signals: true }, ["deaf"])
    list = "a: done\nb: hang\nc: deaf\nd: done\nd: done\n"
    running = start_command("run --jobs 2 --retries 9 -o s", piped_input: list.bytes)
    wait(1s)
    signal = each_signal()
    running.signal(signal)
    expect running.wait_for_exit(2s) == Int(signal.exit_code())
    expect commands_run() == ["done", "hang", "deaf"]
    expect viewed(3) == [
      "[1 a out] ok",
      "[1 a exit] 0",
      "[3 c out] late",
      "[2 b out, no newline] waiting",
      "[2 b unfinished] no exit frame",
      "[3 c unfinished] no exit frame",
      "[4 d unfinished] no exit frame",
      "[5 d unfinished] no exit frame",
    ]
  })
}

test "a signal while the list is being read starts nothing, and leaves the file alone" {
  with_bare_tool(() => {
    write_file("s", "old")
    running = start_command("run -o s")
    running.type_text("a: make\n")
    wait(1s)
    running.signal(:int)
    if each(false, true) { running.close_input() }
    expect running.wait_for_exit(1s) == 130
    expect commands_run().is_empty() and read_file("s") == "old"
  })
}

type Instant = Int where 0 <= it <= 150

test "whenever a signal comes, each line is shown, and a whole stream has every exit code" (
  ms: Instant,
) {
  with_bare_tool(() => {
    define("quick", [:stdout("one\n"), :sleep(20ms), :stderr("two\n")])
    write_file("list", "a: quick\n".repeat(5))
    running = start_command("run list --jobs 2 -o s")
    expect scenarios.becomes_true(1s, () => not commands_run().is_empty())
    wait(Duration.from_ms(ms))
    running.signal(:term)
    exit_code = running.wait_for_exit(2s)
    shown = run_command("view s")
    expect (exit_code, shown.exit_code) is (some(143), 3) | (some(143), 0) | (some(0), 0)
    for job in 1..=5 {
      whole = "out] one,err] two,exit] 0"
      lines = shown.stdout.lines().filter_map(line => copy line.strip_prefix("[{job} a ")).join(",")
      expect lines == whole
        or (shown.exit_code == 3
          and lines.strip_suffix("unfinished] no exit frame") is some(start)
          and whole.starts_with(start))
    }

    expect not shown.stdout.contains("[6 ")
  })
}

test "a reader that leaves stops the jobs, and ends the run quietly" {
  with_bare_tool(() => {
    define("talk", [:sleep(2s), :stdout("anyone there?\n"), :sleep(1m)])
    running = start_command("run --jobs 1 --retries 1", piped_input: "a: talk\nb: talk\n".bytes)
    wait(1s)
    running.close_output()
    expect running.wait_for_exit(3s) == 141 and running.stderr() == ""
    expect commands_run().size == 1 and Exec.signals == [:term, :kill]
  })
}

test "however two runs into one file overlap, it ends up with one of their logs" {
  with_bare_tool(() => {
    define("first", [:stdout("one\n"), :sleep(10ms), :stderr("two\n")])
    define("second", [:stdout("other\n")])
    write_file("a", "a: first")
    write_file("b", "b: second")
    check_concurrent("run a -o s", "run b -o ./s", reads: ["view s"], busy: ["another run"])
  })
}

type Meddling = empties | cuts_a_byte | adds_a_byte | adds_a_lot

fn Meddling.apply(self, edit log: List<u8>) {
  match self {
    :empties => log.clear()
    :cuts_a_byte => _ = log.pop()
    :adds_a_byte => log.push('x')
    :adds_a_lot => log.grow_by(10_000, 'x')
  }
}

test "whenever the log's size is changed, run names it and doesn't succeed" {
  with_bare_tool(() => {
    define("talk", [:stdout("one\n"), :sleep(10ms), :stderr("two\n")])
    meddling = each(Meddling.all)
    var outcomes = List<Text>()
    for operation in 1..=60 {
      scenarios.remove_file("s")
      (ran, was_changed) = sim.pause_at_file_operation(
        operation,
        1m,
        () => run_command("run -o s", input: "a: talk"),
        _ => {
          var has_begun = false
          main_host().edit_disk(disk => if edit disk.files.get("s") is some(log) {
            has_begun = not log.is_empty()
            if has_begun { meddling.apply(edit log) }
          })

          has_begun
        },
      )

      outcomes.push(match (was_changed, ran) {
        (none, _) => "no more operations"
        (some(false), _) => "too early: {ran.exit_code}"
        (some(true), _) => "changed: {ran.exit_code} {ran.stderr}"
      })
    }

    outcomes.dedup()
    expect outcomes == [
      "too early: 0",
      "changed: 2 jobmux: \"s\": it has changed since it was read\n",
      "no more operations",
    ]
  })
}
