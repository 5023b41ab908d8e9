// The rules that `wave.propose` is proved to keep. They're only for proofs, and never run.
// Where one takes `groups`, that's all of the fleet's, or those that a loop has been through.
import ./rollout { Group, Rollout }
import ./tester_list
import ./wave { Ask, Target, shortfall }

// Each ask is of one of the fleet's groups, and for no more new testers than that needs.
pub spec fn asks_only_for_what_is_needed(rollout: Rollout, asks: [Ask], target: Target) -> Bool {
  every ask in asks {
    rollout.groups.get(ask.group.id) == ask.group and ask.new_testers() <= ask.need(target)
  }
}

// The update is never sent where it's already known to fail.
pub spec fn avoids_known_failures(asks: [Ask]) -> Bool {
  every ask in asks { ask.group.failed == 0 }
}

// A device that's named awaits a retest in that group, and they're in the order of its sheet.
pub spec fn names_the_first_awaiting(rollout: Rollout, asks: [Ask]) -> Bool {
  every ask in asks {
    tester_list.are_first_awaiting(rollout, ask.group, ask.retests)
  }
}

pub spec fn names_no_device_twice(asks: [Ask]) -> Bool {
  every at, ask in asks {
    every place, line in ask.retests {
      every other_at, other in asks {
        every other_place, other_line in other.retests {
          line.name != other_line.name or (at == other_at and place == other_place)
        }
      }
    }
  }
}

// While no device awaits a retest, the rules for new testers are about the whole wave.
pub spec fn names_nobody_unless_some_await(rollout: Rollout, asks: [Ask]) -> Bool {
  every ask in asks {
    ask.new_testers() == ask.devices or rollout.awaiting_count() > 0
  }
}

// Unless its group has failed again, no device whose failure was set aside is left out of a wave
// that isn't full of retests.
pub spec fn forgets_no_failure(rollout: Rollout, asks: [Ask], limit: Int) -> Bool {
  every name, device in rollout.devices {
    group = rollout.groups[device.group]
    if device.has_failed_since(1) and not group.has_tester(device) and group.failed == 0 {
      is_full_of_retests(asks, limit) or asks.any(ask => ask.retests.any(it => it.name == name))
    }
  }
}

// Unless a group has failed again, it only goes without a retest if the wave is full of retests,
// from groups at least as large.
pub spec fn puts_retests_first(rollout: Rollout, groups: [Group], asks: [Ask], limit: Int) -> Bool {
  every group in groups {
    awaiting_count = rollout.awaiting_count_in(group)
    group.failed > 0
      or awaiting_count == 0
      or asks.any(ask => ask.group == group and ask.retests.size == awaiting_count)
      or (is_full_of_retests(asks, limit) and asks.all(ask => ask.group.devices >= group.devices))
  }
}

// One of these groups is only cut short because the wave is full, and then any other that gets new
// testers is as urgent. If it gets some itself, those others get all that they need.
pub spec fn cuts_short_only_when_full(
  groups: [Group],
  asks: [Ask],
  limit: Int,
  target: Target,
) -> Bool {
  every at, ask in asks {
    if groups.has(ask.group) and is_cut_short(ask, target) {
      is_full(asks, limit) and (at == asks.size - 1 or ask.has_retests()) and every other in asks {
        other.group.id == ask.group.id
          or other.new_testers() == 0
          or (is_as_urgent(other.group, ask.group)
            and (ask.new_testers() == 0 or other.new_testers() == other.need(target)))
      }
    }
  }
}

// One of these groups that needs testers is only left out because the wave is full, and then any
// that gets new testers is as urgent.
pub spec fn leaves_out_only_when_full(
  groups: [Group],
  asks: [Ask],
  limit: Int,
  target: Target,
) -> Bool {
  every group in groups {
    if shortfall(group, target) > 0 and not asks.any(ask => ask.group.id == group.id) {
      is_full(asks, limit)
        and every ask in asks { ask.new_testers() == 0 or is_as_urgent(ask.group, group) }
    }
  }
}

// Groups with retests head the list, larger first, and the rest follow in order of urgency.
pub spec fn is_listed_in_order(asks: [Ask]) -> Bool {
  every later in 0..asks.size {
    every earlier in 0..later {
      (first, second) = (asks[earlier], asks[later])
      if second.has_retests() {
        first.has_retests() and first.group.devices >= second.group.devices
      } else {
        first.has_retests() or is_as_urgent(first.group, second.group)
      }
    }
  }
}

spec fn is_full(asks: [Ask], limit: Int) -> Bool { asks.sum(ask => ask.devices) == limit }

spec fn is_full_of_retests(asks: [Ask], limit: Int) -> Bool {
  asks.sum(ask => ask.retests.size) == limit
}

spec fn is_cut_short(ask: Ask, target: Target) -> Bool { ask.new_testers() < ask.need(target) }

// An untested group is more urgent than a tested one, and otherwise a larger than a smaller.
spec fn is_as_urgent(first: Group, second: Group) -> Bool {
  if (first.testers == 0) == (second.testers == 0) {
    first.devices >= second.devices
  } else {
    first.testers == 0
  }
}
