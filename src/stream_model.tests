// What should come of anyone's frames, worked out from README.md and NOTES.md by looking back over
// the whole stream each time. It shares the program's types, and none of its code.
import ./damage { Damage }
import ./events { Channel, Event, JobId, Role }
import ./frames { Frame }
import ./screen { Style }

pub data Name { text: Str, shown: Str, in_file: Str }

pub const names: List<Name> = [
  Name { text: "cc", shown: "cc", in_file: "cc" },
  Name { text: "1-cc.out", shown: "1-cc.out", in_file: "1-cc.out" },
  Name { text: "../é b", shown: "../é b", in_file: ".._é_b" },
  Name { text: "a\n\u{0}", shown: `a\x0a\x00`, in_file: "a__" },
]

pub fn name_in(first: Event) -> Str {
  if first.action is :open(name) { name } else { panic("a job's first frame is an open") }
}

pub fn owner(earlier: [Frame], number: Size) -> Channel? {
  latest = (try earlier.last_where(frame => frame.number == number)).event
  if latest.action is :close | :exit(_) { none } else { latest.channel }
}

pub fn seen_in(sent: [Frame]) -> List<Event> { sent.map(frame => frame.event) }

// Why `frame` can't follow `earlier`, if it can't.
pub fn fault_in(sent: [Frame], frame: Frame) -> Damage? {
  Event { stamp, channel, action } = frame.event
  if action is not :open(_) {
    has_number = owner(sent, frame.number) else return :not_open
    if has_number != channel { return :wrong_owner }
  }

  earlier = seen_in(sent)
  order = stamp.order
  own = earlier.filter(seen => seen.channel.job == channel.job)
  if earlier.any(seen => seen.stamp.order == order) { return :out_of_order }
  if action is :write(_) and channel.role is :exit { return :wrong_channel }
  if action is :exit(_) and channel.role is not :exit { return :wrong_channel }
  if own.any(seen => seen.stamp.order > order) { return :out_of_order }
  :open(name) = action else return none
  if own.first() is some(first) and name_in(first) != name { return :renamed }
  if own.any(seen => seen.channel == channel) { :reopened } else { none }
}

pub fn output(all: [Event], channel: Channel?) -> List<u8> {
  all.flat_map(seen => {
    if seen.channel == channel and seen.action is :write(bytes) { copy bytes } else { [] }
  })
}

pub data Job { id: JobId, name: Name, exit_code: Int? }

// In the order in which the stream first mentions them.
pub fn jobs_in(all: [Event]) -> List<Job> {
  var jobs = List<Job>()
  for seen in all {
    id = seen.channel.job
    if jobs.all(job => job.id != id) {
      name = names.first_where(each => each.text == name_in(seen)) else panic("it's one of ours")
      jobs.push(Job { id, name, exit_code: none })
    }

    for edit job in jobs {
      if job.id == id and seen.action is :exit(code) { job.exit_code = code }
    }
  }

  jobs
}

pub fn summary(all: [Event]) -> Text {
  jobs_in(all)
    .map(job => {
      ending = if job.exit_code is some(code) { "exit {code}" } else { "unfinished" }
      "{job.id} {job.name.shown}: {ending}\n"
    })
    .join("")
}

// Every file that unpacking makes, by its name.
pub fn files(all: [Event]) -> Map<Text, List<u8>> {
  var made = Map<Text, List<u8>>()
  for job in jobs_in(all) {
    stem = "{job.id}-{job.name.in_file}"
    status = if job.exit_code is some(code) { "{code}\n" } else { "unfinished\n" }
    made["{stem}.exit"] = copy status.bytes
    for role in [Role.out, :err] {
      channel = Channel { job: job.id, role }
      if all.any(seen => seen.channel == channel) {
        made["{stem}.{role.name}"] = output(all, channel)
      }
    }
  }

  made
}

data Screen { style: Style, jobs: List<Job>, ms: Int = 0, printed: List<u8> = [] }

pub fn shown(all: [Event], style: Style) -> List<u8> {
  var screen = Screen { style, jobs: jobs_in(all) }, held = Map<Channel, List<u8>>()
  ordered = if style.as_sent { copy all } else { all.sorted_by(seen => seen.stamp.order) }
  for seen in ordered {
    screen.ms = seen.stamp.ms
    edit line = held.get_or_insert(seen.channel, [])
    match seen.action {
      :open(_) => {}
      :write(bytes) => for byte in bytes {
        if byte != '\n' {
          line.push(byte)
          continue
        }

        if not style.raw and line.last() == '\r' { line.pop() }
        screen.print(seen.channel.job, seen.channel.role.name, replace(edit line, []))
      }
      :close => screen.print_half(seen.channel, replace(edit line, []))
      :exit(code) => screen.print(seen.channel.job, "exit", "{code}")
    }
  }

  for job in jobs_in(all) {
    for role in [Role.out, :err] {
      channel = Channel { job: job.id, role }
      if held.get(channel) is some(line) { screen.print_half(channel, line) }
    }
  }

  for job in jobs_in(all) {
    if job.exit_code is none { screen.print(job.id, "unfinished", "no exit frame") }
  }

  screen.printed
}

fn Screen.print_half(edit self, channel: Channel, line: [u8]) {
  if line.size > 0 { @print(channel.job, "{channel.role.name}, no newline", line) }
}

fn Screen.print(edit self, id: JobId, what: Str, text: [u8]) {
  job = @jobs.first_where(each => each.id == id) else panic("it has been mentioned")
  if @style.failed and job.exit_code == 0 { return }

  digits = @ms.zero_pad(4)
  seconds = "{digits[..digits.size - 3]}.{digits[digits.size - 3..]}"
  if @style.times { @printed.extend("{seconds.pad_start(8)} ") }
  @printed.extend("[{id} {job.name.shown} {what}] ")
  @printed.append(if @style.raw { copy text } else { spelled_out(text) })
  @printed.push('\n')
}

// This only knows the bytes that other_runner.tests writes.
fn spelled_out(text: [u8]) -> List<u8> {
  var out = List<u8>()
  for at, byte in text {
    match byte {
      '\r' => out.extend(`\x0d`)
      0x1b => out.extend(`\x1b`)
      0xff => out.extend(`\xff`)
      0xc3 if text.get(at + 1) != 0xa9 => out.extend(`\xc3`)
      else => out.push(byte)
    }
  }

  out
}
