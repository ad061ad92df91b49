// What follows from a Packer's claims, for round_trip.stet.
part of packer

pub proof fn Packer.writes_its_frames(self) {
  spec whole = wire.whole_stream(@mux.frames)
  claim @written().is_prefix_of(whole) and (@written() == whole) == @is_finished()

  // Once it has finished, nothing is left unsent.
  claim every job: JobId {
    of_job(@mux.events, job).is_prefix_of(of_job(@recorded(), job))
  }

  claim if @is_finished() {
    every job: JobId { of_job(@mux.events, job) == of_job(@recorded(), job) }
  }
}

pub proof fn Packer.sent_was_recorded(self) {
  claim every event in @mux.events { @recorded().has(event) }
}

pub proof fn Packer.sent_is_acceptable(self, at: Int) {
  require 0 <= at < @mux.events.size
  claim history.is_acceptable(@mux.events[..at], @mux.events[at])

  @sent_was_recorded()
  history.each_can_follow(@mux.events, at)
}

pub proof fn Packer.leaves_no_gaps(self) {
  require @is_finished()
  claim history.has_no_gaps(@mux.events)

  @sent_was_recorded()
  prove every event in @recorded() { @mux.events.has(event) } by {
    history.same_members(@mux.events, @recorded(), event.channel.job)
  }
}
