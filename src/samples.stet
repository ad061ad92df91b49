// The input to `pack`: a line of JSON for each thing that a job did.
import json { Json }
import ./events { JobName }
import ./recorder { Activity }

pub data Sample { ms: Size, job: JobName, activity: Activity }

pub data InvalidSample { reason: Text }

data Line {
  at: Size,
  job: JobName,
  out: Text?,
  err: Text?,
  out_base64: List<u8>?,
  err_base64: List<u8>?,
  exit: Int?,
  lost: Bool = false,
}

Line is Json { null_is_none = false }

pub fn parse(text: [u8]) -> Sample {
  line = json.decode_strict<Line>(text) catch e {
    // The JSON reader has been given just this line, so it takes it for the first.
    fail InvalidSample { reason: "{e}".trim_prefix("line 1: ") }
  }

  var activities = List<Activity>()
  if line.out is some(out) { activities.push(:wrote(:out, copy out.bytes)) }
  if line.err is some(err) { activities.push(:wrote(:err, copy err.bytes)) }
  if line.out_base64 is some(out) { activities.push(:wrote(:out, out)) }
  if line.err_base64 is some(err) { activities.push(:wrote(:err, err)) }
  if line.exit is some(code) { activities.push(:exited(code)) }
  if line.lost { activities.push(:lost) }
  if activities.size > 1 {
    fail InvalidSample {
      reason: "give only one of out, err, out_base64, err_base64, exit and lost",
    }
  }

  Sample { ms: line.at, job: line.job, activity: activities.pop() else :started }
}
