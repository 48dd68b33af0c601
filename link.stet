// A live link, which is played a stretch at a time. Each stretch resumes the same engine as a run
// uses, with just the pulls that bear on it.

part of cablelink

// Both handhelds have done all that starts before the cable's time, and nothing else. A copy shares
// nothing with the original, so it can be kept to rewind to.
pub type Link { engine: Scheduler, cable: Cable, left_hertz: Hertz, right_hertz: Hertz }
  claim @engine.has_finished() and is_possible(@left_hertz, @right_hertz, [], @cable.time)
  claim @engine.left.line.timing.end() == first_cycle(@cable.time, @left_hertz)
  claim @engine.right.line.timing.end() == first_cycle(@cable.time, @right_hertz)

// Why a link refused a call, which then changed nothing.
pub type LinkError = negative_advance | too_long | pull_in_the_past | negative_pull | outside_memory

pub LinkError is Shown {
  fn text(self) -> Text {
    match self {
      :negative_advance => "a link can't advance by a negative duration"
      :too_long => "a link can't go on for longer than 2^62 cycles or 2^60 microseconds"
      :pull_in_the_past => "a pull can't start before the link's present time"
      :negative_pull => "a pull can't last a negative time"
      :outside_memory => "a write has to lie wholly inside the {memory_size} bytes of memory"
    }
  }
}

// Turns both handhelds on together, at time zero.
pub fn Link.new(setup: Setup) -> Link fails ProgramTooLarge | TimingError {
  claim terminates
  claim succeeds
    == (max(setup.left.program.size, setup.right.program.size) <= memory_size
      and is_possible(setup.left.hertz, setup.right.hertz, setup.pulls, 0s))
  claim if succeeds {
    result.time() == 0s
      and (result.left_hertz, result.right_hertz) == (setup.left.hertz, setup.right.hertz)
      and every pull: Pull { result.cable.has(pull) == setup.pulls.has(pull) }
  }

  var engine = power_on(setup, 0s)
  _ = engine.run()
  Link {
    engine,
    cable: Cable.new(setup.pulls),
    left_hertz: setup.left.hertz,
    right_hertz: setup.right.hertz,
  }
}

// Runs what starts from the present time up to, but not at, `duration` later. It returns the log's
// entries for that stretch, and doesn't keep them.
pub fn Link.advance(edit self, duration: Duration) -> List<Event> fails LinkError {
  spec total = (old self).time().micros() + duration.micros()
  claim terminates
  claim succeeds
    == (duration >= 0s
      and total <= 1 << 60
      and is_possible(@left_hertz, @right_hertz, [], (old self).time() + duration))
  claim if succeeds { @time().micros() == total } else { identical(self, old self) }

  if duration < 0s { fail :negative_advance }

  // Adding two Durations would silently stop at the longest one.
  until = Duration.checked_from_micros(@time().micros() + duration.micros()) else fail :too_long
  if is_too_long(until, @left_hertz, @right_hertz) { fail :too_long }

  // A byte that a reset has just cut off belongs to the stretch that covers the present time.
  if duration == 0s { return [] }

  from = @time()
  pulls = @cable.advance(until)
  times = Timeline.new(@left_hertz, @right_hertz, pulls, until) catch _ { never }
  @engine.advance(times, from)
}

// Adds a pull that starts now or later. It shows in the advance that covers its time.
pub fn Link.pull(edit self, pull: Pull) fails LinkError {
  claim terminates
  claim succeeds == (pull.at >= @time() and (pull.lasting else 0s) >= 0s)
  claim if succeeds { @cable.has(pull) } else { identical(self, old self) }
  claim @tells_the_same(old self)

  if pull.at < @time() { fail :pull_in_the_past }
  if (pull.lasting else 0s) < 0s { fail :negative_pull }
  @cable.pull(pull)
}

// Ends, at the present time, every pull that starts now or earlier. Later ones stay. It shows in
// the next advance that covers any time.
pub fn Link.plug_in(edit self) {
  claim terminates
  claim @tells_the_same(old self)

  @cable.plug_in()
}

// Whether nothing that can be looked at has changed.
spec fn Link.tells_the_same(self, before: Link) -> Bool {
  identical(@engine, before.engine)
    and @time() == before.time()
    and @is_plugged_in() == before.is_plugged_in()
}

// Every instruction that starts from now on sees the bytes.
pub fn Link.write(edit self, side: Side, address: Int, bytes: [u8]) fails LinkError {
  claim terminates
  claim succeeds == (address >= 0 and address + bytes.size <= 65_536)
  claim if fails { identical(self, old self) }

  // It changes those bytes, and nothing else that either handheld's state shows.
  spec before = (old self).state(side)
  claim if succeeds {
    @state(side).memory == before.memory[..address] + bytes + before.memory[address + bytes.size..]
  }

  claim @state(side) == State { ..before, memory: @state(side).memory }
  claim @state(side.other()) == (old self).state(side.other())

  if not 0 <= address <= memory_size - bytes.size { fail :outside_memory }
  edit machine = if side == :left { @engine.left } else { @engine.right }
  machine.processor.cpu.write_bytes(address, bytes)
}

// Starts a handheld again from address 0, in its first cycle from now on. Its registers and its
// port are as at power-on, and its memory stays as it is.
//
// A byte that it was sending is cut off, as at a pull. One that it was receiving goes unanswered.
pub fn Link.reset(edit self, side: Side) {
  spec near = (old self).state(side)
  spec far = (old self).state(side.other())
  claim terminates
  claim @state(side) == State {
    memory: near.memory,
    registers: Registers {},
    port: Port {},
    activity: :running,
    cycle: first_cycle(@time(), if side == :left { @left_hertz } else { @right_hertz }),
  }

  claim @state(side.other())
    == if far.port.mode == :receiving {
      State { ..far, port: Port { ..far.port, mode: :pulled } }
    } else {
      far
    }

  claim identical(@cable, old @cable) and @switches() == (old self).switches()
  claim near.port.mode == :sending or identical(@engine.log, old @engine.log)

  // No saved game is lost, nobody is left with half a byte to finish, and nobody is told `done`.
  claim every each_side: Side {
    @state(each_side).memory == (old self).state(each_side).memory
      and @state(each_side).port.mode != :receiving
      and (@state(each_side).port.mode != :done or (old self).state(each_side).port.mode == :done)
  }

  @engine.reset(side)
}

pub fn Link.time(self) -> Duration { @cable.time }

// Whether the log so far leaves the cable in.
pub fn Link.is_plugged_in(self) -> Bool { @cable.is_plugged_in() }

// The times so far that the emulator went from one handheld to the other.
pub fn Link.switches(self) -> Int { @engine.switches }

pub fn Link.state(self, side: Side) -> State {
  claim result.has_run_for(@time(), if side == :left { @left_hertz } else { @right_hertz })

  if side == :left { state_of(@engine.left) } else { state_of(@engine.right) }
}
