// Rule 3: a later sample never gets an earlier time.

import ../clocksync { Recorder, Time }
import ./calls { Call, make }

// Whatever happens between two readings, short of `allow_jump`, the second isn't earlier.
pub fn read_twice(edit recorder: Recorder, first: Time, calls: [Call], second: Time) -> Bool {
  claim if succeeds { result }

  before = recorder.read(first).time
  for call in calls {
    invariant recorder.last_time() is some(time) and time >= before

    if call is not :allow_jump { _ = make(edit recorder, call) }
  }

  recorder.read(second).time >= before
}
