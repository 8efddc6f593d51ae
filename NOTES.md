# Notes

## Open questions
- **What should a clock do when a new master's time is far from its own?** SPEC.md forbids running
  backward, and says nothing of jumping forward. Either would spoil a recording, so a clock that
  has been read does neither: it closes the gap at 500 ppm, and isn't locked until it's close. A
  gap of an hour would take months, so the host can allow one jump, between recordings.
- **Must it talk to IEEE 1588 (PTP) equipment?** SPEC.md names no standard, and its switches are
  simulated. The exchange follows PTP's, but the packets are this package's own.

## Rules that must always hold
1. With equal path delays, no drift and correcting switches, my recorder's offset is right to one
   tick, however long the packets sat in queues.
2. Timestamps from different exchanges are never paired, whatever is lost, repeated or reordered.
3. Once my clock has locked, a later sample never gets an earlier time.
4. A recorder that loses its master says so, and doesn't go on calling itself locked.
5. The master's time is never further from a reading than the uncertainty that comes with it.
6. Recorders that can hear each other end up following the best clock among them.
7. No packet can crash a recorder or a switch.
