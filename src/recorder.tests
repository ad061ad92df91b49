// Records a sample in pieces of two bytes, and describes each event in a few words.
fn Recorder.describe(
  edit self,
  ms: Size,
  take activity: samples.Activity,
  instance: Size = 0,
) -> Text {
  @record(Sample { ms, job: "cc", instance, activity }, 2)
    .map(event => {
      what = match event.action {
        :open(name) => "open {name}"
        :write(payload) => payload.utf8_lossy()
        :close => "close"
        :exit(code) => "code {code}"
      }

      expect event.stamp.ms == ms
      "{event.stamp.order}: {event.channel.job} {event.channel.role.name} {what}"
    })
    .join(", ")
}

test "a job opens its channels, writes in pieces and exits last" {
  var recorder = Recorder.new()
  expect recorder.describe(0, :started) == "0: 1 out open cc, 1: 1 err open cc, 2: 1 exit open cc"
  expect recorder.describe(0, :wrote(:err, "abc".bytes)) == "3: 1 err ab, 4: 1 err c"
  expect recorder.describe(3, :wrote(:out, [])) == ""
  expect recorder.describe(7, :exited(2)) == "5: 1 out close, 6: 1 err close, 7: 1 exit code 2"
}

test "a lost job has no exit code, and its name then starts a new job" {
  var recorder = Recorder.new()
  _ = recorder.describe(0, :started)
  expect recorder.describe(1, :lost) == "3: 1 out close, 4: 1 err close, 5: 1 exit close"
  expect recorder.describe(1, :started) == "6: 2 out open cc, 7: 2 err open cc, 8: 2 exit open cc"
}

test "two jobs can run at once under one name" {
  var recorder = Recorder.new()
  _ = recorder.describe(0, :started, instance: 7)
  _ = recorder.describe(0, :started, instance: 3)
  expect recorder.describe(1, :wrote(:out, "a".bytes), instance: 7) == "6: 1 out a"
  _ = recorder.describe(1, :exited(0), instance: 7)
  expect recorder.describe(1, :wrote(:out, "b".bytes), instance: 3) == "10: 2 out b"
}

test "time can't go back" {
  var recorder = Recorder.new()
  _ = recorder.describe(5, :started)
  expect recorder.describe(4, :started) fails InvalidSample {
    reason: "the time goes back from 5 to 4",
  }
}
