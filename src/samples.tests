fn activity(fields: Str) -> Activity { parse(`{"at": 5, "job": "cc"` + fields + "}").activity }

test "each kind of sample" {
  expect parse(`{"at": 5, "job": "cc"}`) == Sample { ms: 5, job: "cc", activity: :started }
  expect activity(`, "out": "é\n"`) == :wrote(:out, [0xc3, 0xa9, '\n'])
  expect activity(`, "err": ""`) == :wrote(:err, [])
  expect activity(`, "out_base64": "AP8="`) == :wrote(:out, [0, 0xff])
  expect activity(`, "err_base64": "AP8="`) == :wrote(:err, [0, 0xff])
  expect activity(`, "exit": -9`) == :exited(-9)
  expect activity(`, "lost": true`) == :lost
}

test "a sample that could lose or change output is refused" {
  fields = each(
    `, "out": "a", "exit": 0`,
    `, "out": "a", "out": "b"`,
    `, "output": "a"`,
    `, "out": "\ud800"`,
    `, "out_base64": "?"`,
    `, "exit": null`,
    `, "exit": 1.5`,
  )

  expect activity(fields) fails InvalidSample { .. }
}

test "a sample needs a time and a job" {
  line =
    each(`{"job": "cc"}`, `{"at": -1, "job": "cc"}`, `{"at": 0}`, `{"at": 0, "job": ""}`, "0 cc")
  expect parse(line) fails InvalidSample { .. }
}

// Only the caller knows which line it is.
test "whatever is wrong with a sample, the reason gives no line number" {
  field = each("at", "job", "out", "out_base64", "exit", "lost", "ouT", "x")
  value = each("null", "-1", "1.5", `"?"`, `"\ud800"`, "[]", "\{}", "", "\r1")
  line = `{"at": 5,` + each(" ", "\r") + "\"job\": \"cc\", \"{field}\": {value}}"
  _ = parse(line) catch InvalidSample { reason } { expect not reason.contains("line") }
}
