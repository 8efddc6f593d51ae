// An ideal link, which the laws that promise an exact time assume.

import ../clocksync { Term }
import ../core/clock { Line }
import ../core/units { Rounding, max_time, one }
import ./calls { Call, trip_of }

// The master's time is always `offset` ahead of the counter, and each path takes `delay`, on top of
// the holding times that the switches report. Timestamps are whole ticks, so any packet may measure
// `rounding` more.
pub data IdealLink { offset: Int, delay: Int, rounding: Rounding }
  where -max_time <= offset <= max_time

// Whether all of the term's syncs and requests went over this link.
internal spec fn are_ideal(calls: [Call], term: Term, link: IdealLink) -> Bool {
  every call in calls, report in calls {
    match trip_of(call, report, term) {
      :out(left, at, correction) => link.can_measure(at + link.offset - left - correction)
      :back(at, arrived, correction) => link.can_measure(arrived - at - link.offset - correction)
      :unrelated => true
    }
  }
}

spec fn IdealLink.can_measure(self, ticks: Int) -> Bool { @delay <= ticks <= @delay + @rounding }

// Whether a line gives the time of the link's master, but for rounding.
internal spec fn is_on(line: Line, link: IdealLink) -> Bool {
  line.drift == 0 and (line.offset - link.offset * one).abs() <= link.rounding * one
}

// How far `time` is from the master's time at `counter`.
internal spec fn IdealLink.error(self, time: Int, counter: Int) -> Int {
  (time - counter - @offset).abs()
}
