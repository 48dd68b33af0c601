// The pulls that a live link still has to act on.

must not panic

import ./timeline { Pull }

// `pulls` has none that ended before `time`. One that ends just then is kept, since a new one could
// still join it.
pub type Cable { pub readonly time: Duration = 0s, pulls: Heap<Pull> }
  claim @time >= 0s and is_heap(@pulls.items(), starts_first)
  claim every pull in @pulls.items() { is_valid(pull) and end_of(pull) >= @time }

pub spec fn Cable.has(self, pull: Pull) -> Bool { @pulls.items().has(pull) }

pub spec fn is_valid(pull: Pull) -> Bool { pull.at >= 0s and (pull.lasting else 0s) >= 0s }

pub fn Cable.new(take pulls: List<Pull>) -> Cable {
  proved require every pull in pulls { is_valid(pull) }

  claim result.time == 0s and every pull: Pull { result.has(pull) == (old pulls).has(pull) }

  Cable { pulls: Heap.of(pulls, starts_first) }
}

// What happens at `time` itself doesn't count yet.
pub fn Cable.is_plugged_in(self) -> Bool {
  claim result == every pull in @pulls.items() { pull.at >= @time }

  if @pulls.peek() is some(first) { first.at >= @time } else { true }
}

pub fn Cable.pull(edit self, pull: Pull) {
  proved require pull.at >= @time, (pull.lasting else 0s) >= 0s

  claim every other: Pull { @has(other) == (other == pull or (old self).has(other)) }

  @pulls.push(pull, starts_first)
}

// Ends every pull that starts by now. They all touch the present, so they become one.
pub fn Cable.plug_in(edit self) {
  claim terminates
  claim every pull: Pull { pull.at <= @time or @has(pull) == (old self).has(pull) }
  claim every pull in @pulls.items() { pull.at > @time or end_of(pull) == @time }

  // The cable still comes out when it did, or was just about to, and no sooner.
  claim every pull in (old self).pulls.items() { @pulls.items().any(kept => kept.at <= pull.at) }
  claim every kept in @pulls.items() { (old self).pulls.items().any(pull => pull.at == kept.at) }

  now = @time
  if take_through(edit @pulls, now).first() is some(first) {
    @pulls.push(Pull { at: first.at, lasting: now - first.at }, starts_first)
  }
}

// Moves on to the time `until`, and returns the pulls that bear on the stretch up to then.
pub fn Cable.advance(edit self, until: Duration) -> List<Pull> {
  proved require until >= @time

  claim terminates
  claim @time == until and every pull in result { is_valid(pull) }
  claim every pull: Pull {
    result.has(pull) == (pull.at < until and (old self).has(pull))
  }

  claim every pull: Pull { pull.at < until or @has(pull) == (old self).has(pull) }

  // No pull is made up, and none is cut short.
  claim every kept in @pulls.items() { (old self).has(kept) }
  claim every pull in result {
    end_of(pull) < until
      or @pulls.items().any(kept => kept.at < until and end_of(kept) >= end_of(pull))
  }

  started = take_through(edit @pulls, until - 1us)

  // This frees the room of those that are over, but only when that costs less than they did.
  if started.size > @pulls.size + 1 { @pulls.shrink_to_fit() }

  // Those that aren't over overlap, so from now on the last to end stands for them all.
  if started.max_by(pull => end_of(pull)) is some(last) and end_of(last) >= until {
    @pulls.push(last, starts_first)
  }

  @time = until
  started
}

// Takes the pulls that start at or before `time`, earliest first.
fn take_through(edit pulls: Heap<Pull>, time: Duration) -> List<Pull> {
  proved require is_heap(pulls.items(), starts_first)

  claim terminates
  claim is_heap(pulls.items(), starts_first)
  claim every pull: Pull {
    result.has(pull) == (pull.at <= time and (old pulls).items().has(pull))
  }

  claim every pull: Pull {
    pulls.items().has(pull) == (pull.at > time and (old pulls).items().has(pull))
  }

  claim every pull in result { result[0].at <= pull.at }

  var taken = List<Pull>()
  while pulls.peek() is some(first) and first.at <= time {
    invariant is_heap(pulls.items(), starts_first)
    invariant every pull: Pull {
      (old pulls).items().has(pull) == (taken.has(pull) or pulls.items().has(pull))
    }

    invariant taken.is_empty() or every pull in pulls.items() { taken[0].at <= pull.at }
    decreases pulls.size

    taken.push(first)
    pulls.pop(starts_first)
  }

  taken
}

fn starts_first(a: Pull, b: Pull) -> Bool { a.at < b.at }

// No link gets past this time.
const end_of_time = (1 << 60) * 1us

fn end_of(pull: Pull) -> Duration { pull.at + (pull.lasting else end_of_time) }
