// Chooses the devices that should get the update next.
import ./evidence { Assessed, Confidence }
import ./rollout { Group, Rollout }

pub const max_limit = 10_000
pub const max_target = 100

pub type Limit = Int where 0 <= it <= max_limit
pub type Target = Int where 1 <= it <= max_target

// A request for new testers, which can only come from a group's devices that are still to come.
pub data Ask { group: Group, devices: Int } where 1 <= devices <= group.devices - group.testers

pub type Wave { pub readonly limit: Limit, pub readonly asks: List<Ask> }
  claim @asks.sum(ask => ask.devices) <= @limit
  // Two asks of one group could add up to more than it has.
  claim every later in 0..@asks.size {
    every earlier in 0..later { @asks[earlier].group.id != @asks[later].group.id }
  }

pub fn Wave.size(self) -> Int {
  claim @asks.size <= result <= @limit

  @asks.sum(ask => ask.devices)
}

// How many more testers a group needs. One where the update has failed needs a fix instead.
fn shortfall(group: Group, target: Target) -> Int {
  claim 0 <= result <= group.devices - group.testers
  claim if group.testers == 0 { result == min(target, group.devices) }
  claim if result > 0 { group.testers + result <= target }
  claim if group.failed == 0 { group.testers + result >= min(target, group.devices) }

  if group.failed > 0 { return 0 }
  max(0, min(target, group.devices) - group.testers)
}

// Untested groups come first, and then the larger ones.
fn urgency(group: Group) -> (Bool, Int) { (group.testers > 0, -group.devices) }

spec fn is_full(wave: Wave) -> Bool { wave.asks.sum(ask => ask.devices) == wave.limit }

spec fn may_precede(first: Group, second: Group) -> Bool {
  if (first.testers == 0) == (second.testers == 0) {
    first.devices >= second.devices
  } else {
    first.testers == 0
  }
}

// Brings groups up to `target` testers each, in order of urgency, until the wave is full.
pub fn propose(rollout: Rollout, limit: Limit, target: Target) -> Wave {
  claim result.limit == limit
  claim every ask in result.asks {
    rollout.groups.get(ask.group.id) == ask.group and ask.devices <= shortfall(ask.group, target)
  }

  // Only the last group can get less than it needs, and only because the wave is full.
  claim every at, ask in result.asks {
    ask.devices == shortfall(ask.group, target) or (at == result.asks.size - 1 and is_full(result))
  }

  // The update is never sent where it's already known to fail.
  claim every ask in result.asks { ask.group.failed == 0 }

  // An untested group is only left out of a full wave, and only for untested groups as large.
  claim every group in rollout.groups {
    if group.testers == 0 and not result.asks.any(ask => ask.group.id == group.id) {
      is_full(result) and every ask in result.asks {
        ask.group.testers == 0 and ask.group.devices >= group.devices
      }
    }
  }

  // The list has the untested groups first, and the larger first among those and among the rest.
  claim every later in 0..result.asks.size {
    every earlier in 0..later {
      may_precede(result.asks[earlier].group, result.asks[later].group)
    }
  }

  // Room is never left over, or given to a group further down, while one still needs testers.
  claim every group in rollout.groups {
    if shortfall(group, target) > 0 and not result.asks.any(ask => ask.group.id == group.id) {
      is_full(result) and every ask in result.asks { may_precede(ask.group, group) }
    }
  }

  queue = rollout.groups.sorted_by(urgency)
  var asks = List<Ask>(), room: Int = limit
  for at, group in queue {
    invariant room >= 0 and asks.sum(ask => ask.devices) + room == limit
    invariant every ask in asks { queue[..at].has(ask.group) }
    invariant every place, ask in asks {
      ask.devices == shortfall(ask.group, target) or (place == asks.size - 1 and room == 0)
    }

    invariant every passed in queue[..at] {
      if shortfall(passed, target) > 0 and not asks.any(ask => ask.group.id == passed.id) {
        room == 0 and every ask in asks { may_precede(ask.group, passed) }
      }
    }

    devices = min(room, shortfall(group, target))
    if devices > 0 { asks.push(Ask { group, devices }) }
    room -= devices
  }

  Wave { limit, asks }
}

pub fn Wave.asked_of(self, id: Size) -> Int {
  claim every ask in @asks {
    if ask.group.id == id { result == ask.devices }
  }

  claim if every ask in @asks { ask.group.id != id } { result == 0 }

  @asks.sum(ask => if ask.group.id == id { ask.devices } else { 0 })
}

// The groups as they would stand if the wave ran and none of its devices failed.
pub fn Wave.if_all_pass(
  self,
  take groups: List<Assessed>,
  confidence: Confidence,
) -> List<Assessed> {
  // The wave has to have been planned for these groups.
  require @asks.all(ask => groups.get(ask.group.id)?.group == ask.group)
  claim result.size == (old groups).size

  // Each group in the wave gains the testers that it's asked for, and nothing else.
  claim every ask in @asks {
    (now, then) = (ask.group, result[ask.group.id])
    then.group.testers == now.testers + ask.devices
      and Group { ..then.group, testers: now.testers } == now
      and then.ceiling == evidence.ceiling(then.group, confidence)
  }

  // The rest borrow nothing from those, so one that's unknown stays unknown.
  claim every id, before in old groups {
    if every ask in @asks { ask.group.id != id } { result[id] == before }
  }

  // The unknown devices fall by just those of the groups that get their first trial.
  claim unknown_devices(result) == unknown_devices(old groups) - newly_tested(@asks)

  for at, ask in @asks {
    invariant every later in at..@asks.size {
      groups.get(@asks[later].group.id)?.group == @asks[later].group
    }

    passed = Group { ..ask.group, testers: ask.group.testers + ask.devices }
    groups[ask.group.id] = evidence.assess(passed, confidence)
  }

  groups
}

spec fn unknown_devices(groups: [Assessed]) -> Int {
  groups.sum(it => if it.group.testers == 0 { it.group.devices } else { 0 })
}

spec fn newly_tested(asks: [Ask]) -> Int {
  asks.sum(ask => if ask.group.testers == 0 { ask.group.devices } else { 0 })
}
