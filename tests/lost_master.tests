// Which master a recorder names as lost, and for how long. core/losses.stet states the rule.

import random
import ../clocksync { NoReading, Rank, Reading, Recorder, Settings }
import ../core/units { millisecond, second }
import ../simulation { Network }
import ./lab { Lab, instrument, late_start }
import ./pair { Pair, master_at, quick, run_exchange }

test "a lost master is reported even if the host has stopped polling, until it's back" {
  var pair = Pair(0)
  pair.exchange(4)
  last_locked = pair.follower.read(pair.now + 80_050)
  expect last_locked.status == :locked and last_locked.lost_master is none
  expect pair.follower.read(pair.now + 80_051)
    is Reading { status: :holdover, lost_master: some(1), .. }
  expect pair.follower.read(pair.now + 900_000).uncertainty > last_locked.uncertainty

  pair.now += 900_000
  pair.exchange()
  expect pair.follower.read(pair.now) is Reading { status: :holdover, lost_master: some(1), .. }
  expect pair.follower.read(pair.now + 200) is Reading { status: :settling, lost_master: none, .. }
  pair.exchange(3)
  expect pair.follower.read(pair.now) is Reading { status: :locked, lost_master: none, .. }
}

test "a master is lost if its syncs arrive but its replies don't" {
  var pair = Pair(0)
  pair.exchange(4)
  for _ in 0..9 {
    pair.now += 10_000
    expect pair.follower.receive(pair.master.poll(pair.now) else panic("no sync"), pair.now)
      is not none
  }

  expect pair.follower.elected() == 1
  expect pair.follower.read(pair.now) is Reading { status: :holdover, lost_master: some(1), .. }
}

test "a follower that takes over says that it's standing in" {
  may_lead = each(true, false)
  var pair = Pair(5_000_000)
  pair.follower = Recorder(Rank { id: 2 }, 0, pair.now, Settings { ..quick, may_lead })
  pair.exchange(4)
  pair.lose_master()
  reading = pair.follower.read(pair.now)
  expect reading.time == pair.now + 5_000_000 and reading.lost_master == 1
  expect reading.status == if may_lead { :standing_in } else { :holdover }
}

test "a recorder that's never polled still leaves a lost master for the next, and names it" {
  var pair = Pair(0)
  pair.follower = Recorder(Rank { id: 2 }, 0, pair.now, Settings { ..quick, may_lead: false })
  pair.exchange(4)
  pair.now += 80_000
  pair.master = master_at(pair.now, id: 3)
  pair.exchange(4)
  reading = pair.follower.read(pair.now)
  expect reading.status == :locked and reading.term?.master == 3 and reading.lost_master == 1
}

test "a lost master isn't back until one of its exchanges can be used" {
  var pair = Pair(0)
  pair.exchange(4)
  pair.lose_master()

  // A switch says that it held this sync for longer than the whole exchange takes.
  run_exchange(edit pair.master, edit pair.follower, [pair.now; 3], [pair.now; 4], held: 5_000)
  expect pair.follower.read(pair.now).lost_master == 1
  pair.exchange()
  expect pair.follower.read(pair.now + 200).lost_master is none
}

test "a master that goes deaf is replaced and named as lost, until it hears again" {
  var lab = Lab([1, 2, 3], each(0..5))
  lab.run_to(10 * second)
  lab.network.set_deaf(1, true)
  lab.run_to(20 * second)
  lab.expect_all_with_2(60 * second, :standing_in, 1)

  lab.network.set_deaf(1, false)
  lab.run_to(70 * second)
  lab.expect_all_with_1()
  expect lab.worst.all(error => error <= 1)
}

test "a recorder that may not lead leaves a deaf master, and names it" {
  var lab = Lab([1, 2], each(0..5))
  lab.switch_on(instrument(3, may_lead: false))
  lab.run_to(10 * second)
  lab.network.set_deaf(1, true)
  lab.run_to(20 * second)
  lab.expect_all_with_2(30 * second, :standing_in, 1)
}

test "a master that's relieved isn't named as lost, even by one that's slow to reach the next" {
  var lab = late_start(each(0..10))

  // Recorder 3 hears every sync, but too late to finish an exchange until after the handover.
  lab.network.set_backlog(lab.network.root(), 3, 200 * millisecond)
  lab.run_to(8 * second)
  expect lab.read(3).status == :holdover and lab.network.elected(3) == 1
  lab.network.set_backlog(lab.network.root(), 3, 0)
  lab.run_to(15 * second)
  lab.expect_all_with_1()
}

test "nobody names a master that was only relieved, or that's back in the lead" {
  var lab = late_start(each(0..10))
  while lab.network.now < 15 * second {
    lab.run_step()
    for id in [u64(1), 2, 3] {
      reading = lab.read(id) catch NoReading.not_set { continue }
      expect reading.lost_master is none
    }
  }

  lab.network.restart(1)
  lab.run_to(25 * second)
  lab.expect_all_with_1()
}

test "everyone names a master that restarts and doesn't come back" {
  (may_lead, is_deaf) = (each(true, false), each(true, false))
  var lab = Lab([1, 2], each(0..3))
  lab.switch_on(instrument(3, may_lead: may_lead))
  lab.run_to(10 * second)
  lab.network.restart(1)
  lab.network.set_deaf(1, is_deaf)
  lab.run_to(10_500 * millisecond)
  lab.network.set_plugged_in(1, is_deaf)
  lab.run_to(15 * second)
  lab.expect_all_with_2(60 * second, :standing_in, 1)
}

test "a recorder that may not lead names a restarted master, even if a better one comes next" {
  var lab = Lab([2], each(0..3))
  lab.switch_on(instrument(3, may_lead: false))
  lab.run_to(10 * second)
  lab.network.restart(2)
  lab.network.set_deaf(2, true)
  lab.run_to(10_500 * millisecond)
  lab.switch_on(instrument(1))
  lab.run_to(20 * second)
  expect lab.read(3).term?.master == 1 and lab.read(3).lost_master == 2
}

test "a restarted master isn't back if it takes over and then answers nobody" {
  var lab = Lab([1, 2, 3, 4], each(0..5))
  lab.run_to(10 * second)
  lab.network.restart(1)
  while lab.network.now < 10_100 * millisecond or lab.network.elected(1) != 1 {
    lab.network.run(10_000)
  }

  lab.network.set_deaf(1, true)
  lab.run_to(20 * second)
  for id in [u64(2), 3, 4] { expect lab.read(id).lost_master == 1 }
}

test "a stand-in that restarts and comes straight back doesn't wipe out the news of the first" {
  var lab = Lab([1, 2, 3, 4], each(0..5))
  lab.run_to(10 * second)
  lab.network.set_plugged_in(1, false)
  lab.run_to(15 * second)
  lab.network.restart(2)
  lab.run_to(20 * second)
  for id in [u64(3), 4] {
    expect lab.is_locked_to(2, id) and lab.read(id).lost_master == 1
  }
}

test "a follower's own outage wipes out its news of an earlier loss, but not the stand-in's" {
  var lab = Lab([1, 2])
  lab.switch_on(instrument(3, may_lead: false))
  lab.run_to(10 * second)
  lab.network.set_plugged_in(1, false)
  lab.run_to(20 * second)
  expect lab.read(2).lost_master == 1 and lab.read(3).lost_master == 1

  lab.network.set_plugged_in(3, false)
  lab.run_to(22 * second)
  expect lab.read(3) is Reading { status: :holdover, lost_master: some(2), .. }
  lab.network.set_plugged_in(3, true)
  lab.run_to(30 * second)
  expect lab.is_locked_to(2, 3) and lab.read(3).lost_master is none
  expect lab.read(2) is Reading { status: :standing_in, lost_master: some(1), .. }
}

type Upset = restart | unplug | deafen | mute | plug_in_a_lone_one

fn cause(upset: Upset, edit network: Network) {
  match upset {
    :restart => network.restart(1)
    :unplug => network.set_plugged_in(1, false)
    :deafen => network.set_deaf(1, true)
    :mute => network.set_mute(1, true)
    :plug_in_a_lone_one => for id in [u64(8), 9] { network.set_plugged_in(id, true) }
  }
}

test "however a master goes for good, all who followed it name it" (seed: u32) {
  var rng = random.new(seed), lab = Lab([1, 2], seed)
  for id in [u64(3), 4] { lab.switch_on(instrument(id, may_lead: rng.below(3) > 0)) }

  // Recorder 8 has led alone. Once it's plugged in, it hears 9 starting, so it isn't deaf.
  for id in [u64(8), 9] {
    lab.network.add_recorder(lab.network.root(), instrument(id))
    lab.network.set_plugged_in(id, false)
  }

  lab.run_to(5 * second)
  lab.network.restart(9)
  var upsets: List<Upset> = [[Upset.unplug, :deafen, :mute][rng.below(3)]]
  for _ in 0..3 { upsets.push(Upset.all[rng.below(Upset.all.size)]) }
  rng.shuffle(edit upsets)
  for upset in upsets {
    cause(upset, edit lab.network)
    lab.network.run(rng.below(600 * millisecond))
  }

  lab.network.run(10 * second)
  for id in [u64(2), 3, 4] { expect lab.read(id).lost_master == 1 }
}
