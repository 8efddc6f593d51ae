// Rule 3: a later sample never gets an earlier time.

import ../clocksync { Recorder, Time }
import ./calls { Call, Start, holds, make }

// Whatever happens between two readings, short of `allow_jump`, the second isn't earlier.
pub fn read_twice(edit recorder: Recorder, first: Time, calls: [Call], second: Time) -> Bool {
  claim if succeeds { result }

  before = recorder.read(first).time
  for call in calls {
    invariant recorder.last_time() is some(time) and time >= before

    if call is not :allow_jump { _ = make(edit recorder, call) }
  }

  recorder.read(second).time >= before
}

// A sample that was sensed before one that has been read, as it can be once the delay is raised,
// gets that one's time. This also shows that `last_reading`, which `read_exactly` goes by, is what
// the host saw.
pub fn repeat_last_time(start: Start, calls: [Call]) {
  var recorder = start.recorder()
  spec var previous: (Int, Int)? = none
  for call in calls {
    invariant recorder.last_reading() == previous

    outcome = make(edit recorder, call)
    spec previous = if call is :allow_jump { none } else { previous }
    if call is :read(counter) and outcome is :reading(reading) {
      spec sensed = recorder.sensed(counter)
      spec is_earlier = previous is some((last_sensed, _)) and sensed < last_sensed
      holds(proof_only(if is_earlier { previous is some((_, time)) and reading.time == time }))
      spec previous = if is_earlier { previous } else { (sensed, reading.time) }
    }

    holds(proof_only(recorder.last_reading() == previous))
  }
}
