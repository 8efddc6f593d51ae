# clocksync
Aligns the clocks of instruments across busy switches. SPEC.md says what it's to do.
