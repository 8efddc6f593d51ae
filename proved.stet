// Gathers the laws about any series of calls, so that they're proved together. This file can't be
// imported. The rules that the laws name are numbered in NOTES.md.

import ./clocksync
import ./laws/buffer
import ./laws/delay
import ./laws/exactness
import ./laws/handover
import ./laws/jump
import ./laws/master
import ./laws/order
import ./laws/pairing
import ./laws/silence
import ./laws/triggers
import ./laws/uncertainty
