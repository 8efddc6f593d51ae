// Four recorders in a wind tunnel, on three busy switches. The master's cable is pulled, and later
// put back. Each table shows how far the recorders really are from their master, beside the
// uncertainty that they report.

import clocksync { ClockId, Rank }
import clocksync/simulation { Instrument, Network, Switch }

const second = 1_000_000_000

table Place | id: ClockId {
  reference | 1
  nozzle    | 2
  wing      | 3
  wake      | 4
}

fn wind_tunnel() -> Network {
  var network = Network(Switch { load: 60 })
  control_room = network.root()
  test_section = network.add_switch(control_room, Switch { load: 80, drift_ppb: 15_000 })
  old_switch = network.add_switch(test_section, Switch { load: 60, corrects: false })

  network.add_recorder(control_room, instrument(:reference, quality: 10, drift_ppb: 0))
  network.add_recorder(control_room, instrument(:nozzle, quality: 50, drift_ppb: 12_000))
  network.add_recorder(test_section, instrument(:wing, quality: 90, drift_ppb: -48_000))
  network.add_recorder(old_switch, instrument(:wake, quality: 90, drift_ppb: 73_000))
  network
}

// They were switched on a minute apart, so their counters start out far from each other.
fn instrument(place: Place, quality: u8, drift_ppb: simulation.Drift) -> Instrument {
  Instrument { rank: Rank { quality, id: place.id }, counter: Int(place) * 60 * second, drift_ppb }
}

fn name_of(id: ClockId?) -> Str {
  Place.all.first_where(place => id == place.id)?.name else "-"
}

fn row(cells: [Text; 6]) -> Text {
  names = cells[..4].map(cell => cell.pad_end(13)).join("")
  "  {names}{cells[4].pad_start(8)}{cells[5].pad_start(16)}"
}

fn report(edit network: Network, title: Str) {
  Console.print("{network.now / second} s: {title}")
  Console.print(row(["recorder", "status", "master", "lost", "error/ns", "uncertainty/ns"]))
  for place in Place.all {
    reading = network.read(place.id)
    master = reading.term?.master
    error = if master is some(id) { "{reading.time - network.read(id).time}" } else { "-" }
    lost = name_of(reading.lost_master)
    status = reading.status.name
    Console.print(row([place.name, status, name_of(master), lost, error, "{reading.uncertainty}"]))
  }

  Console.print("")
}

fn main() {
  var network = wind_tunnel()
  network.run(10 * second)
  report(edit network, "all is well. The wake recorder is behind a switch that doesn't correct")

  network.set_plugged_in(Place.reference.id, false)
  network.run(second + second / 20)
  report(edit network, "the reference has been unplugged for a second")

  network.run(9 * second)
  report(edit network, "the next best clock has taken over")

  network.set_plugged_in(Place.reference.id, true)
  network.run(10 * second)
  report(edit network, "the reference is back")
}
