// Chooses the devices that should get the update next.
import ./evidence { Assessed, Confidence }
import ./rollout { Group, Rollout }
import ./tester_list { Listed }
import ./wave_rules

pub const max_limit = 10_000
pub const max_target = 100

pub type Limit = Int where 0 <= it <= max_limit
pub type Target = Int where 1 <= it <= max_target

// A request for some of a group's devices that are still to come. Those that aren't named as
// retests are new testers.
pub data Ask { group: Group, devices: Int, retests: List<Listed> = [] }
  where 1 <= devices <= group.devices - group.testers and retests.size <= devices

pub fn Ask.new_testers(self) -> Int { @devices - @retests.size }

pub spec fn Ask.has_retests(self) -> Bool { not @retests.is_empty() }

pub type Wave { pub readonly limit: Limit, pub readonly asks: List<Ask> }
  claim @asks.sum(ask => ask.devices) <= @limit
  // Two asks of one group could add up to more than it has.
  claim every later in 0..@asks.size {
    every earlier in 0..later { @asks[earlier].group.id != @asks[later].group.id }
  }

pub fn Wave.empty() -> Wave { Wave { limit: 0, asks: [] } }

pub fn Wave.size(self) -> Int {
  claim @asks.size <= result <= @limit

  @asks.sum(ask => ask.devices)
}

pub fn Wave.retest_count(self) -> Int {
  claim 0 <= result <= @size()
  claim (result == 0) == every ask in @asks { not ask.has_retests() }

  @asks.sum(ask => ask.retests.size)
}

// How many more testers a group needs. One where the update has failed needs a fix instead.
pub fn shortfall(group: Group, target: Target) -> Int {
  claim 0 <= result <= group.devices - group.testers
  claim if group.testers == 0 { result == min(target, group.devices) }
  claim if result > 0 { group.testers + result <= target }
  claim if group.failed == 0 { group.testers + result >= min(target, group.devices) }

  if group.failed > 0 { return 0 }
  max(0, min(target, group.devices) - group.testers)
}

// Retests come on top of a group's shortfall, as far as it has the devices for both.
pub fn Ask.need(self, target: Target) -> Int {
  claim result <= shortfall(@group, target)
  claim result == shortfall(@group, target)
    or @group.testers + @retests.size + result == @group.devices
  claim @group.testers + @retests.size + result <= @group.devices

  min(shortfall(@group, target), @group.still_to_come() - @retests.size)
}

// Untested groups come first, and then the larger ones.
fn urgency(group: Group) -> (Bool, Int) { (group.testers > 0, -group.devices) }

// Asks for the retests, and then for new testers, until the wave is full.
pub fn propose(rollout: Rollout, limit: Limit, target: Target) -> Wave {
  claim result.limit == limit
  claim wave_rules.asks_only_for_what_is_needed(rollout, result.asks, target)
  claim wave_rules.avoids_known_failures(result.asks)
  claim wave_rules.names_the_first_awaiting(rollout, result.asks)
  claim wave_rules.names_no_device_twice(result.asks)
  claim wave_rules.names_nobody_unless_some_await(rollout, result.asks)
  claim wave_rules.forgets_no_failure(rollout, result.asks, limit)
  claim wave_rules.puts_retests_first(rollout, rollout.groups, result.asks, limit)
  claim wave_rules.cuts_short_only_when_full(rollout.groups, result.asks, limit, target)
  claim wave_rules.leaves_out_only_when_full(rollout.groups, result.asks, limit, target)
  claim wave_rules.is_listed_in_order(result.asks)

  asks = add_new_testers(rollout, ask_for_retests(rollout, limit), limit, target)

  // A device is in just one group, so two lines of the list can't both name it.
  prove every ask in asks {
    every line in ask.retests { rollout.devices.get(line.name)?.group == ask.group.id }
  }

  prove every ask in asks {
    not ask.has_retests()
      or (rollout.devices.has(ask.retests[0].name) and rollout.awaiting_count() > 0)
  }

  Wave { limit, asks }
}

// These ask some of the fleet's groups, once each and larger first, for nothing but retests.
spec fn is_start_of_wave(rollout: Rollout, asks: [Ask], limit: Int) -> Bool {
  asks.sum(ask => ask.devices) <= limit
    and asks.all(ask => rollout.groups.get(ask.group.id) == ask.group and ask.new_testers() == 0)
    and asks.all_distinct(ask => ask.group.id)
    and wave_rules.is_listed_in_order(asks)
}

// The larger groups come first. One that has failed again needs another fix before its retests.
fn ask_for_retests(rollout: Rollout, limit: Limit) -> List<Ask> {
  claim is_start_of_wave(rollout, result, limit)
  claim wave_rules.avoids_known_failures(result)
  claim wave_rules.names_the_first_awaiting(rollout, result)
  claim wave_rules.puts_retests_first(rollout, rollout.groups, result, limit)
  claim every ask in result {
    ask.devices < rollout.awaiting_count_in(ask.group)
      or tester_list.has_all_awaiting(rollout, ask.group, ask.retests)
  }

  awaiting = tester_list.awaiting_by_group(rollout)
  var asks = List<Ask>(), room: Int = limit
  queue = rollout.groups.sorted_by(it => -it.devices)
  for at, group in queue {
    invariant room >= 0 and asks.sum(ask => ask.devices) + room == limit
    invariant asks.sum(ask => ask.retests.size) + room == limit
    invariant every ask in asks { queue[..at].has(ask.group) }
    invariant wave_rules.puts_retests_first(rollout, queue[..at], asks, limit)

    devices = if group.failed > 0 { 0 } else { min(room, awaiting[group.id].size) }
    if devices > 0 {
      asks.push(Ask { group, devices, retests: awaiting[group.id][..devices] })
    }

    room -= devices
  }

  asks
}

// Brings groups up to `target` testers each, in order of urgency, with the room that the retests
// leave. A group that has retests keeps its place on the list, and the others follow.
fn add_new_testers(
  rollout: Rollout,
  take retesting: List<Ask>,
  limit: Limit,
  target: Target,
) -> List<Ask> {
  proved require is_start_of_wave(rollout, retesting, limit)

  var room = limit - retesting.sum(ask => ask.devices), others = List<Ask>()
  spec given = retesting
  queue = rollout.groups.sorted_by(urgency)
  for at, group in queue {
    invariant room >= 0 and (retesting + others).sum(ask => ask.devices) + room == limit
    invariant retesting.size == given.size and every place, ask in retesting {
      ask.group == given[place].group and ask.retests == given[place].retests
    }

    invariant every ask in others { not ask.has_retests() and ask.group.failed == 0 }
    invariant (retesting + others).sum(ask => ask.retests.size)
      == given.sum(ask => ask.retests.size)
    invariant every ask in retesting + others {
      ask.new_testers() == 0 or queue[..at].has(ask.group)
    }

    invariant (retesting + others).all_distinct(ask => ask.group.id)
    invariant wave_rules.asks_only_for_what_is_needed(rollout, retesting + others, target)
    invariant wave_rules.is_listed_in_order(retesting + others)
    invariant wave_rules.cuts_short_only_when_full(queue[..at], retesting + others, limit, target)
    invariant wave_rules.leaves_out_only_when_full(queue[..at], retesting + others, limit, target)

    if edit retesting.first_where(ask => ask.group.id == group.id) is some(ask) {
      more = min(room, ask.need(target))
      ask.devices += more
      room -= more
    } else {
      devices = min(room, shortfall(group, target))
      if devices > 0 { others.push(Ask { group, devices }) }
      room -= devices
    }
  }

  retesting + others
}

pub fn Wave.asked_of(self, id: Size) -> Int {
  claim every ask in @asks {
    if ask.group.id == id { result == ask.devices }
  }

  claim if every ask in @asks { ask.group.id != id } { result == 0 }

  @asks.sum(ask => if ask.group.id == id { ask.devices } else { 0 })
}

// The groups as they would stand if the wave ran and none of its devices failed.
pub fn Wave.if_all_pass(
  self,
  take groups: List<Assessed>,
  confidence: Confidence,
) -> List<Assessed> {
  // The wave has to have been planned for these groups.
  require @asks.all(ask => groups.get(ask.group.id)?.group == ask.group)
  claim result.size == (old groups).size

  // Each group in the wave gains the testers that it's asked for, and nothing else.
  claim every ask in @asks {
    (now, then) = (ask.group, result[ask.group.id])
    then.group.testers == now.testers + ask.devices
      and Group { ..then.group, testers: now.testers } == now
      and then.ceiling == evidence.ceiling(then.group, confidence)
  }

  // The rest borrow nothing from those, so one that's unknown stays unknown.
  claim every id, before in old groups {
    if every ask in @asks { ask.group.id != id } { result[id] == before }
  }

  // The unknown devices fall by just those of the groups that get their first trial.
  claim unknown_devices(result) == unknown_devices(old groups) - newly_tested(@asks)

  for at, ask in @asks {
    invariant every later in at..@asks.size {
      groups.get(@asks[later].group.id)?.group == @asks[later].group
    }

    passed = Group { ..ask.group, testers: ask.group.testers + ask.devices }
    groups[ask.group.id] = evidence.assess(passed, confidence)
  }

  groups
}

spec fn unknown_devices(groups: [Assessed]) -> Int {
  groups.sum(it => if it.group.testers == 0 { it.group.devices } else { 0 })
}

spec fn newly_tested(asks: [Ask]) -> Int {
  asks.sum(ask => if ask.group.testers == 0 { ask.group.devices } else { 0 })
}
