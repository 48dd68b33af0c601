// The pulls that a live link still has to act on.

must not panic

import ./timeline { Pull }

// `pulls` has none that ended before `time`. One that ends just then is kept, since a new one could
// still join it.
pub type Cable { pub readonly time: Duration = 0s, pulls: Heap<Pull> }

pub fn Cable.new(take pulls: List<Pull>) -> Cable { Cable { pulls: Heap.of(pulls, starts_first) } }

// What happens at `time` itself doesn't count yet.
pub fn Cable.is_plugged_in(self) -> Bool {
  if @pulls.peek() is some(first) { first.at >= @time } else { true }
}

pub fn Cable.pull(edit self, pull: Pull) {
  proved require pull.at >= @time, (pull.lasting else 0s) >= 0s

  @pulls.push(pull, starts_first)
}

// Ends every pull that starts by now. They all touch the present, so they become one.
pub fn Cable.plug_in(edit self) {
  now = @time
  if @take_while(pull => pull.at <= now).first() is some(first) {
    @pulls.push(Pull { at: first.at, lasting: now - first.at }, starts_first)
  }
}

// Moves on to the time `until`, and returns the pulls that bear on the stretch up to then.
pub fn Cable.advance(edit self, until: Duration) -> List<Pull> {
  proved require until >= @time

  started = @take_while(pull => pull.at < until)

  // This frees the room of those that are over, but only when that costs less than they did.
  if started.size > @pulls.size + 1 { @pulls.shrink_to_fit() }

  // Those that aren't over overlap, so from now on the last to end stands for them all.
  if started.max_by(pull => end_of(pull)) is some(last) and end_of(last) >= until {
    @pulls.push(last, starts_first)
  }

  @time = until
  started
}

// The earliest comes first.
fn Cable.take_while(edit self, has_started: pure fn(Pull) -> Bool) -> List<Pull> {
  var taken = List<Pull>()
  while @pulls.peek() is some(first) and has_started(first) {
    taken.push(first)
    @pulls.pop(starts_first)
  }

  taken
}

fn starts_first(a: Pull, b: Pull) -> Bool { a.at < b.at }

// No link gets past this time.
const end_of_time = (1 << 60) * 1us

fn end_of(pull: Pull) -> Duration { pull.at + (pull.lasting else end_of_time) }
