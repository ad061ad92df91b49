// These tests run `unpack` on a simulated machine.
import server/scenarios {
  becomes_true, check_concurrent, main_host, read_file, run_command, start_command, wait,
  write_file,
}
import ../by_hand { opens, stream_of, writes }
import ./harness { build, packed, printed, refused, with_tool }

with scenarios

// Unpacks a job that writes "one\n" and "two\n" and exits, and calls `meddle` between the lines.
fn unpack_while(meddle: fn()) -> (Int?, Text) {
  stream = stream_of([
    (0, opens(1, :out, "a")),
    (1, opens(1, :exit, "a")),
    (0, writes("one\n")),
    (0, writes("two\n")),
    (1, :exit(0)),
  ])

  pause = stream.find_bytes("two") else panic("it's in the stream")
  unpacking = start_command("unpack --into logs")
  unpacking.type_bytes(stream[..pause])
  expect becomes_true(1s, () => read_file("logs/1-a.out") == "one\n")
  meddle()
  unpacking.type_bytes(stream[pause..])
  unpacking.close_input()
  (unpacking.wait_for_exit(1m), unpacking.stderr())
}

test "the example unpacks into a file for each channel" {
  with_tool(() => {
    write_file("stream", packed(build))
    expect run_command("unpack stream --into logs")
      == printed(1, ["1 compile: exit 0", "2 lint: exit 1", "3 test: unfinished"])
    expect read_file("logs/1-compile.out") == "main.c ... ok\nutil.c ... ok\n"
    expect read_file("logs/1-compile.err") == ""
    expect read_file("logs/1-compile.exit") == "0\n"
    expect read_file("logs/2-lint.out") == "1 problem"
    expect read_file("logs/2-lint.err") == "util.c:7: unused variable\n"
    expect read_file("logs/2-lint.exit") == "1\n"
    expect read_file("logs/3-test.out") == "running 3 tests\ntest_parse ... "
    expect read_file("logs/3-test.exit") == "unfinished\n"
  })
}

test "unpack refuses a folder that has anything in it" {
  with_tool(() => {
    write_file("logs/1-compile.exit", "mine")
    expect run_command("unpack --into logs", input: packed(build))
      == refused(`"logs": the folder isn't empty`)
    expect read_file("logs/1-compile.exit") == "mine"
  })
}

test "no name can leave the folder, or share another job's files" {
  stream = stream_of([
    (0, opens(1, :out, "../é b")),
    (1, opens(2, :out, "..\\é\nb")),
    (2, opens(3, :out, "x".repeat(60_000))),
    (0, writes("one")),
    (1, writes("two")),
    (2, writes("three")),
  ])

  with_tool(() => {
    expect run_command("unpack --into logs", input: stream).exit_code == 1
    expect read_file("logs/1-.._é_b.out") == "one"
    expect read_file("logs/2-.._é_b.out") == "two"
    expect read_file("logs/3-{"x".repeat(100)}.out") == "three"
    expect read_file("logs/1-.._é_b.exit") == "unfinished\n"
  })
}

test "unpack leaves alone a file of mine that appears while it runs" {
  mine = each("logs/1-a.out", "logs/1-a.err", "logs/1-a.exit")
  with_tool(() => {
    stream =
      packed(`{"at": 0, "job": "a", "out": "text"}` + "\n" + `{"at": 0, "job": "a", "exit": 0}`)
    unpacking = start_command("unpack --into logs")
    wait(1s)
    write_file(mine, "mine")
    unpacking.type_bytes(stream)
    unpacking.close_input()
    expect unpacking.wait_for_exit(1m) == 2
    expect read_file(mine) == "mine"
  })
}

test "unpack stops at a file of its own that I've changed, and leaves it alone" {
  mine = each("logs/1-a.out", "logs/1-a.exit")
  with_tool(() => {
    (exit_code, complaint) = unpack_while(() => write_file(mine, "my notes"))
    expect read_file(mine) == "my notes"
    expect exit_code == 2 and complaint == "jobmux: \"{mine}\": it has changed since it was read\n"
  })
}

test "two unpacks into one folder never mix their files" {
  with_tool(() => {
    write_file("first", packed(`{"at": 0, "job": "a", "exit": 0}`))
    write_file("second", packed(`{"at": 0, "job": "b", "exit": 1}`))
    check_concurrent("unpack first --into logs", "unpack second --into logs", busy: ["busy"])
  })
}

test "whichever write fails, a job has an exit code only if it has all of its output" {
  with_tool(() => {
    write_file(
      "stream",
      packed(`{"at": 0, "job": "a", "out": "text"}` + "\n" + `{"at": 0, "job": "a", "exit": 0}`),
    )
    var outcomes = Set<Text>()
    for failing in 0..20 {
      main_host().edit_disk(disk => disk.failing_changes = [failing])
      exit_code = run_command("unpack stream --into logs{failing}").exit_code
      output = read_file("logs{failing}/1-a.out")
      outcome = read_file("logs{failing}/1-a.exit") else "no file"
      if outcome == "0\n" { expect output == "text" } else { expect exit_code == 2 }
      if outcome == "no file" { expect output is none }
      outcomes.add(outcome)
    }

    expect outcomes.keys() == ["no file", "unfinished\n", "0\n"]
  })
}
