// Records a report in pieces of two bytes, and describes each event in a few words.
fn Recorder.describe(edit self, ms: Size, take activity: Activity, job: JobId = 1) -> Text {
  @record(Report { ms, job, name: "cc", activity }, 2)
    .map(event => {
      what = match event.action {
        :open(name) => "open {name}"
        :write(payload) => payload.utf8_lossy()
        :close => "close"
        :exit(code) => "code {code}"
      }

      expect event.stamp.ms == ms
      "{event.stamp.order}: {event.channel.job} {event.channel.role.name} {what}"
    })
    .join(", ")
}

test "a job opens its channels, writes in pieces and exits last" {
  var recorder = Recorder.new()
  expect recorder.describe(0, :started) == "0: 1 out open cc, 1: 1 err open cc, 2: 1 exit open cc"
  expect recorder.describe(0, :wrote(:err, "abc".bytes)) == "3: 1 err ab, 4: 1 err c"
  expect recorder.describe(3, :wrote(:out, [])) == ""
  expect recorder.describe(7, :exited(2)) == "5: 1 out close, 6: 1 err close, 7: 1 exit code 2"
}

test "a lost job has no exit code, and its name can go to a new job" {
  var recorder = Recorder.new()
  _ = recorder.describe(0, :started)
  expect recorder.describe(1, :lost) == "3: 1 out close, 4: 1 err close, 5: 1 exit close"
  expect recorder.describe(1, :started, job: 2)
    == "6: 2 out open cc, 7: 2 err open cc, 8: 2 exit open cc"
}

test "two jobs can run at once under one name, with the ids that they were given" {
  var recorder = Recorder.new()
  _ = recorder.describe(0, :started, job: 3)
  _ = recorder.describe(0, :started, job: 7)
  expect recorder.describe(1, :wrote(:out, "a".bytes), job: 3) == "6: 3 out a"
  _ = recorder.describe(1, :exited(0), job: 3)
  expect recorder.describe(1, :wrote(:out, "b".bytes), job: 7) == "10: 7 out b"
}

test "time can't go back" {
  var recorder = Recorder.new()
  _ = recorder.describe(5, :started)
  expect recorder.describe(4, :started) fails OutOfOrder {
    reason: "the time goes back from 5 to 4",
  }
}

test "an id isn't used again once its job has ended" {
  var recorder = Recorder.new()
  _ = recorder.describe(0, each(Activity.exited(0), Activity.lost))
  expect recorder.describe(1, :started) fails OutOfOrder { reason: "job 1 isn't running" }
}
