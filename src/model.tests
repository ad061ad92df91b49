// Generated builds, and what should come of them, worked out from README.md with no frames, channel
// numbers or turns. Nothing here calls the program's code.

// There are few names and words, so that jobs overlap, run again and leave half lines.
pub type Name = a | b | c

pub table Word | text: Str | json: Str {
  part         | "xy"      | "xy"
  newline      | "\n"      | `\n`
  accent       | "é"       | "é"
  lines        | "1\n2"    | `1\n2`
}

pub type Act = out(List<Word>) | err(List<Word>) | exit(i8) | lost

pub data Step { name: Name, is_later: Bool, act: Act }

pub fn samples_for(steps: [Step]) -> Text {
  var text = "", at = 0
  for step in steps {
    if step.is_later { at += 1 }
    field = match step.act {
      :out(words) => "\"out\": \"{words.map(word => word.json).join("")}\""
      :err(words) => "\"err\": \"{words.map(word => word.json).join("")}\""
      :exit(code) => "\"exit\": {code}"
      :lost => "\"lost\": true"
    }

    text.add("\{\"at\": {at}, \"job\": \"{step.name.name}\", {field}}\n")
  }

  text
}

pub data Run {
  id: Int,
  name: Str,
  out: Text = "",
  err: Text = "",
  exit_code: Int? = none,
  is_over: Bool = false,
}

pub data Expected { runs: List<Run>, view: Text }

pub fn expected_for(steps: [Step]) -> Expected {
  var runs = List<Run>(), view = ""
  for step in steps {
    name = step.name.name
    if runs.all(run => run.is_over or run.name != name) {
      runs.push(Run { id: runs.size + 1, name })
    }

    edit run = runs.last_where(other => other.name == name) else panic("it was just started")
    who = "{run.id} {name}"
    match step.act {
      :out(words) => view.add(write(edit run.out, words, "{who} out"))
      :err(words) => view.add(write(edit run.err, words, "{who} err"))
      :exit(code) => {
        view.add("{half_lines(run)}[{who} exit] {code}\n")
        run.exit_code = Int(code)
      }
      :lost => view.add(half_lines(run))
    }

    run.is_over = step.act is :exit(_) | :lost
  }

  for run in runs {
    if not run.is_over { view.add(half_lines(run)) }
  }

  for run in runs {
    if run.exit_code is none { view.add("[{run.id} {run.name} unfinished] no exit frame\n") }
  }

  Expected { runs, view }
}

// Adds the words to `written` a character at a time, and returns the lines that they finish.
fn write(edit written: Text, words: [Word], label: Str) -> Text {
  var shown = ""
  for word in words {
    for char in word.text.chars {
      if char == '\n' { shown.add("[{label}] {last_line(written)}\n") }
      written.push_char(char)
    }
  }

  shown
}

fn half_lines(run: Run) -> Text {
  var shown = ""
  for (role, line) in [("out", last_line(run.out)), ("err", last_line(run.err))] {
    if line != "" {
      shown.add("[{run.id} {run.name} {role}, no newline] {line}\n")
    }
  }

  shown
}

fn last_line(text: Str) -> Str { text.cut_last('\n').1 else text }
