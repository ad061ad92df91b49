// The reasons not to trust a stream past some point.

pub table Damage | message: Str {
  not_a_stream   | "this isn't a jobmux stream"
  old_format     | "this stream has the old format, JMX1"
  cut_short      | "the stream was cut short"
  bad_checksum   | "a frame is damaged or missing"
  bad_frame      | "a frame is malformed"
  after_end      | "more bytes follow the end of the stream"
  not_open       | "a frame uses a channel number that isn't open"
  wrong_owner    | "a frame uses another channel's number"
  reopened       | "a job's channel is opened a second time"
  renamed        | "a job has two names"
  wrong_channel  | "a frame is on the wrong kind of channel"
  out_of_order   | "a frame is repeated or out of order"
  left_out       | "the stream ends without some of its frames"
}
