// Chooses the devices that should get the update next.
import ./evidence { Assessed, Confidence }
import ./rollout { Group, Rollout }
import ./tester_list { Listed }

pub const max_limit = 10_000
pub const max_target = 100

pub type Limit = Int where 0 <= it <= max_limit
pub type Target = Int where 1 <= it <= max_target

// A request for some of a group's devices that are still to come. Those that aren't named as
// retests are new testers.
pub data Ask { group: Group, devices: Int, retests: List<Listed> = [] }
  where 1 <= devices <= group.devices - group.testers and retests.size <= devices

pub fn Ask.new_testers(self) -> Int { @devices - @retests.size }

pub type Wave { pub readonly limit: Limit, pub readonly asks: List<Ask> }
  claim @asks.sum(ask => ask.devices) <= @limit
  // Two asks of one group could add up to more than it has.
  claim every later in 0..@asks.size {
    every earlier in 0..later { @asks[earlier].group.id != @asks[later].group.id }
  }

pub fn Wave.size(self) -> Int {
  claim @asks.size <= result <= @limit

  @asks.sum(ask => ask.devices)
}

pub fn Wave.retest_count(self) -> Int {
  claim 0 <= result <= @size()
  claim (result == 0) == every ask in @asks { not ask.has_retests() }

  @asks.sum(ask => ask.retests.size)
}

// How many more testers a group needs. One where the update has failed needs a fix instead.
fn shortfall(group: Group, target: Target) -> Int {
  claim 0 <= result <= group.devices - group.testers
  claim if group.testers == 0 { result == min(target, group.devices) }
  claim if result > 0 { group.testers + result <= target }
  claim if group.failed == 0 { group.testers + result >= min(target, group.devices) }

  if group.failed > 0 { return 0 }
  max(0, min(target, group.devices) - group.testers)
}

// Retests come on top of a group's shortfall, as far as it has the devices for both.
fn Ask.need(self, target: Target) -> Int {
  claim result <= shortfall(@group, target)
  claim result == shortfall(@group, target)
    or @group.testers + @retests.size + result == @group.devices
  claim @group.testers + @retests.size + result <= @group.devices

  min(shortfall(@group, target), @group.still_to_come() - @retests.size)
}

// Untested groups come first, and then the larger ones.
fn urgency(group: Group) -> (Bool, Int) { (group.testers > 0, -group.devices) }

spec fn is_full(wave: Wave) -> Bool { wave.asks.sum(ask => ask.devices) == wave.limit }

spec fn may_precede(first: Group, second: Group) -> Bool {
  if (first.testers == 0) == (second.testers == 0) {
    first.devices >= second.devices
  } else {
    first.testers == 0
  }
}

spec fn Ask.has_retests(self) -> Bool { not @retests.is_empty() }

// Groups with retests head the list, larger first, and the rest follow in order of urgency.
spec fn may_be_listed_above(first: Ask, second: Ask) -> Bool {
  if second.has_retests() {
    first.has_retests() and first.group.devices >= second.group.devices
  } else {
    first.has_retests() or may_precede(first.group, second.group)
  }
}

// Unless a group has failed again, it only goes without a retest if the wave is full of retests,
// from groups at least as large.
spec fn has_its_retests(rollout: Rollout, group: Group, asks: [Ask], limit: Int) -> Bool {
  group.failed > 0
    or rollout.awaiting_count_in(group) == 0
    or asks.any(ask => ask.group == group and ask.retests.size == rollout.awaiting_count_in(group))
    or (asks.sum(ask => ask.retests.size) == limit
      and asks.all(ask => ask.group.devices >= group.devices))
}

// Asks for the retests, and then brings groups up to `target` testers each, in order of urgency,
// until the wave is full.
pub fn propose(rollout: Rollout, limit: Limit, target: Target) -> Wave {
  claim result.limit == limit
  claim every ask in result.asks {
    rollout.groups.get(ask.group.id) == ask.group and ask.new_testers() <= ask.need(target)
  }

  // The update is never sent where it's already known to fail.
  claim every ask in result.asks { ask.group.failed == 0 }

  // A device that's named awaits a retest in that group, and is named only once in the whole wave.
  claim every ask in result.asks {
    every line in ask.retests {
      rollout.devices.get(line.name) is some(device) and ask.group.awaits_retest_of(device)
    }
  }

  claim every at, ask in result.asks {
    every place, line in ask.retests {
      every other_at, other in result.asks {
        every other_place, other_line in other.retests {
          line.name != other_line.name or (at == other_at and place == other_place)
        }
      }
    }
  }

  // With no retests, the claims below about new testers are about the whole wave.
  claim every ask in result.asks {
    ask.new_testers() == ask.devices or rollout.awaiting_count() > 0
  }

  // A wave with room to spare forgets no device whose failure was set aside, unless its group has
  // failed again.
  claim every name, device in rollout.devices {
    group = rollout.groups[device.group]
    if device.has_failed_since(1) and not group.has_tester(device) and group.failed == 0 {
      result.retest_count() == limit
        or result.asks.any(ask => ask.retests.any(it => it.name == name))
    }
  }

  // Retests are chosen first, from the larger groups first, and in each sheet's order.
  claim every ask in result.asks {
    tester_list.are_first_awaiting(rollout, ask.group, ask.retests)
  }

  claim every group in rollout.groups { has_its_retests(rollout, group, result.asks, limit) }

  // A group only gets fewer new testers than it needs because the wave is full, and then any other
  // that gets some is as urgent, and gets all that it needs.
  claim every at, ask in result.asks {
    if ask.new_testers() < ask.need(target) {
      is_full(result)
        and (at == result.asks.size - 1 or ask.has_retests())
        and every other in result.asks {
          other.group.id == ask.group.id
            or other.new_testers() == 0
            or (may_precede(other.group, ask.group)
              and (ask.new_testers() == 0 or other.new_testers() == other.need(target)))
        }
    }
  }

  // An untested group is only left out of a full wave, and only for retests, or for untested groups
  // as large.
  claim every group in rollout.groups {
    if group.testers == 0 and not result.asks.any(ask => ask.group.id == group.id) {
      is_full(result) and every ask in result.asks {
        ask.new_testers() == 0 or (ask.group.testers == 0 and ask.group.devices >= group.devices)
      }
    }
  }

  claim every later in 0..result.asks.size {
    every earlier in 0..later {
      may_be_listed_above(result.asks[earlier], result.asks[later])
    }
  }

  // Room is never left over, or given to new testers further down, while a group still needs some.
  claim every group in rollout.groups {
    if shortfall(group, target) > 0 and not result.asks.any(ask => ask.group.id == group.id) {
      is_full(result)
        and every ask in result.asks { ask.new_testers() == 0 or may_precede(ask.group, group) }
    }
  }

  var asks = ask_for_retests(rollout, limit)
  var room = limit - asks.sum(ask => ask.devices)
  with_retests = asks.size
  spec retesting = asks
  queue = rollout.groups.sorted_by(urgency)
  for at, group in queue {
    invariant room >= 0 and asks.sum(ask => ask.devices) + room == limit
    invariant asks.size >= with_retests
    invariant every place, ask in asks {
      if place < with_retests {
        ask.group == retesting[place].group and ask.retests == retesting[place].retests
      } else {
        not ask.has_retests() and ask.group.failed == 0
      }
    }

    invariant asks.sum(ask => ask.retests.size) == retesting.sum(ask => ask.retests.size)
    invariant every ask in asks { ask.new_testers() == 0 or queue[..at].has(ask.group) }

    invariant every ask in asks { ask.new_testers() <= ask.need(target) }
    invariant every later in 0..asks.size {
      every earlier in 0..later {
        asks[earlier].group.id != asks[later].group.id
          and may_be_listed_above(asks[earlier], asks[later])
      }
    }

    invariant every place, ask in asks {
      if queue[..at].has(ask.group) and ask.new_testers() < ask.need(target) {
        room == 0 and (place == asks.size - 1 or place < with_retests) and every other in asks {
          other.group.id == ask.group.id
            or other.new_testers() == 0
            or (may_precede(other.group, ask.group)
              and (ask.new_testers() == 0 or other.new_testers() == other.need(target)))
        }
      }
    }

    invariant every passed in queue[..at] {
      if shortfall(passed, target) > 0 and not asks.any(ask => ask.group.id == passed.id) {
        room == 0 and every ask in asks { ask.new_testers() == 0 or may_precede(ask.group, passed) }
      }
    }

    if asks[..with_retests].find_where(ask => ask.group.id == group.id) is some(place) {
      more = min(room, asks[place].need(target))
      asks[place].devices += more
      room -= more
    } else {
      devices = min(room, shortfall(group, target))
      if devices > 0 { asks.push(Ask { group, devices }) }
      room -= devices
    }
  }

  prove every ask in asks {
    not ask.has_retests() or rollout.devices.has(ask.retests[0].name)
  }

  Wave { limit, asks }
}

// The larger groups come first. One that has failed again needs another fix before its retests.
fn ask_for_retests(rollout: Rollout, limit: Limit) -> List<Ask> {
  claim result.sum(ask => ask.devices) <= limit
  claim every ask in result {
    rollout.groups.get(ask.group.id) == ask.group
      and ask.group.failed == 0
      and ask.retests.size == ask.devices
      and tester_list.are_first_awaiting(rollout, ask.group, ask.retests)
      and (ask.devices < rollout.awaiting_count_in(ask.group)
        or tester_list.has_all_awaiting(rollout, ask.group, ask.retests))
  }

  claim every later in 0..result.size {
    every earlier in 0..later {
      result[earlier].group.id != result[later].group.id
        and result[earlier].group.devices >= result[later].group.devices
    }
  }

  claim every group in rollout.groups { has_its_retests(rollout, group, result, limit) }

  awaiting = tester_list.awaiting_by_group(rollout)
  var asks = List<Ask>(), room: Int = limit
  queue = rollout.groups.sorted_by(it => -it.devices)
  for at, group in queue {
    invariant room >= 0 and asks.sum(ask => ask.devices) + room == limit
    invariant asks.sum(ask => ask.retests.size) + room == limit
    invariant every ask in asks { queue[..at].has(ask.group) }
    invariant every passed in queue[..at] { has_its_retests(rollout, passed, asks, limit) }

    devices = if group.failed > 0 { 0 } else { min(room, awaiting[group.id].size) }
    if devices > 0 {
      asks.push(Ask { group, devices, retests: awaiting[group.id][..devices] })
    }

    room -= devices
  }

  asks
}

pub fn Wave.asked_of(self, id: Size) -> Int {
  claim every ask in @asks {
    if ask.group.id == id { result == ask.devices }
  }

  claim if every ask in @asks { ask.group.id != id } { result == 0 }

  @asks.sum(ask => if ask.group.id == id { ask.devices } else { 0 })
}

// The groups as they would stand if the wave ran and none of its devices failed.
pub fn Wave.if_all_pass(
  self,
  take groups: List<Assessed>,
  confidence: Confidence,
) -> List<Assessed> {
  // The wave has to have been planned for these groups.
  require @asks.all(ask => groups.get(ask.group.id)?.group == ask.group)
  claim result.size == (old groups).size

  // Each group in the wave gains the testers that it's asked for, and nothing else.
  claim every ask in @asks {
    (now, then) = (ask.group, result[ask.group.id])
    then.group.testers == now.testers + ask.devices
      and Group { ..then.group, testers: now.testers } == now
      and then.ceiling == evidence.ceiling(then.group, confidence)
  }

  // The rest borrow nothing from those, so one that's unknown stays unknown.
  claim every id, before in old groups {
    if every ask in @asks { ask.group.id != id } { result[id] == before }
  }

  // The unknown devices fall by just those of the groups that get their first trial.
  claim unknown_devices(result) == unknown_devices(old groups) - newly_tested(@asks)

  for at, ask in @asks {
    invariant every later in at..@asks.size {
      groups.get(@asks[later].group.id)?.group == @asks[later].group
    }

    passed = Group { ..ask.group, testers: ask.group.testers + ask.devices }
    groups[ask.group.id] = evidence.assess(passed, confidence)
  }

  groups
}

spec fn unknown_devices(groups: [Assessed]) -> Int {
  groups.sum(it => if it.group.testers == 0 { it.group.devices } else { 0 })
}

spec fn newly_tested(asks: [Ask]) -> Int {
  asks.sum(ask => if ask.group.testers == 0 { ask.group.devices } else { 0 })
}
