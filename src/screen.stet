// How a labeled line looks. Everything that the view shows is printed here.
import cli
import ./escape { escaped_from }
import ./events { JobId, Role }
import ./roster { Roster }

pub data Style {
  times: Bool,    // begin each line with its time in seconds
  raw: Bool,      // keep colors and other control characters
  as_sent: Bool,  // show lines in the order that the pipe carried them
  failed: Bool,   // leave out the jobs that exited with 0
}

pub Style is cli.Cli

pub type Kind = line(Role) | half_line(Role) | exit | unfinished

pub data Label { ms: Size, job: JobId, kind: Kind }

// A line of the view, before it's escaped or its job is named.
pub spec data Row { label: Label, text: List<u8> }

pub spec fn labeled(label: Label, texts: [List<u8>]) -> [Row] {
  texts.map(text => Row { label, text })
}

pub type Screen {
  pub readonly style: Style,
  pub readonly rows: ProofOnly<List<Row>> = proof_only([]),  // All that it has printed,
  printed: ProofOnly<List<u8>> = proof_only([]),             // and the bytes that it took.
}

pub fn Screen.new(style: Style) -> Screen {
  claim result.style == style and result.rows.size == 0

  Screen { style }
}

// Prints a line for each of `texts`.
pub fn Screen.print<E>(
  edit self,
  label: Label,
  texts: [List<u8>],
  jobs: Roster,
  print: fn([u8]) fails E,
) {
  proved require jobs.jobs.has(label.job) and every text in texts { not text.has('\n') }
  claim never panics
  claim @style == old @style
  claim if succeeds { @rows == old @rows + labeled(label, texts) }
  claim if succeeds {
    @printed
      == old @printed
        + texts.flat_map(text => line_bytes(@style, label, jobs.jobs[label.job].name, text))
  }

  if texts.is_empty() { return }
  start = spell_label(@style, label, jobs.name_of(label.job))
  for at, text in texts {
    invariant @style == old @style and @rows == old @rows + labeled(label, texts[..at])
    invariant @printed
      == old @printed
        + texts[..at].flat_map(each => line_bytes(@style, label, jobs.jobs[label.job].name, each))

    var line = List<u8>()
    line.reserve(start.size + text.size + 1)
    line.extend(start)
    put_text(edit line, @style, label.kind, text)
    line.push('\n')
    print(line)
    @printed = proof_only(@printed + line)
    @rows = proof_only(@rows + [Row { label, text }])
  }
}

spec fn line_bytes(style: Style, label: Label, name: [u8], text: [u8]) -> [u8] {
  label_bytes(style, label, name) + text_bytes(style, label.kind, text) + ['\n']
}

spec fn label_bytes(style: Style, label: Label, name: [u8]) -> [u8] {
  what = match label.kind {
    :line(role) => "{role.name}"
    :half_line(role) => "{role.name}, no newline"
    :exit => "exit"
    :unfinished => "unfinished"
  }

  time = if style.times { time_column(label.ms).bytes } else { [] }
  time + "[{label.job} " + escaped_from(name, 0) + " {what}] "
}

spec fn text_bytes(style: Style, kind: Kind, text: [u8]) -> [u8] {
  if style.raw { return text }
  escaped_from(
    if kind is :line(_) and text.last() == '\r' { text[..text.size - 1] } else { text },
    0,
  )
}

// No name and no output can break a line in two, and so pass its second half off as another job's.
pub proof fn stays_one_line(style: Style, label: Label, name: Str, text: [u8]) {
  require not text.has('\n')

  spec line = line_bytes(style, label, name, text)
  claim not line[..line.size - 1].has('\n')
}

// The job's id comes first, since two jobs may have the same name.
fn spell_label(style: Style, label: Label, name: Str) -> List<u8> {
  claim result == label_bytes(style, label, name)

  var spelled = List<u8>()
  if style.times { spelled.extend(time_column(label.ms)) }
  spelled.extend("[{label.job} ")
  escape.put(edit spelled, name)
  spelled.push(' ')
  match label.kind {
    :line(role) => spelled.extend(role.name)
    :half_line(role) => spelled.extend("{role.name}, no newline")
    :exit => spelled.extend("exit")
    :unfinished => spelled.extend("unfinished")
  }

  spelled.extend("] ")
  spelled
}

fn time_column(ms: Size) -> Text {
  claim every byte in result.bytes { byte is '0'..='9' | '.' | ' ' }

  "{ms / 1000}.{(ms % 1000).zero_pad(3)} ".pad_start(9)
}

fn put_text(edit line: List<u8>, style: Style, kind: Kind, text: [u8]) {
  claim line == old line + text_bytes(style, kind, text)

  if style.raw { return line.extend(text) }
  escape.put(edit line, if kind is :line(_) { text.strip_suffix("\r") else text } else { text })
}
