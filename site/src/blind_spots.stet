// Finds the gaps that no single chart shows: two things that the pilot has each tried, but never on
// one device.
import ./combination { Facet }
import ./rollout { Group }
import ./selection { Choice }

// One half of a pair, and how many testers have it.
pub data Half { choice: Choice, testers: Int }

pub data BlindSpot { first: Half, second: Half, devices: Int }

spec fn has(group: Group, choice: Choice) -> Bool {
  group.combination.value(choice.facet) == choice.value
}

// A pair is only named one way round, in the order of the facets.
spec fn has_pair(group: Group, a: Choice, b: Choice) -> Bool {
  Int(a.facet) < Int(b.facet) and has(group, a) and has(group, b)
}

spec fn testers_with(groups: [Group], choice: Choice) -> Int {
  groups.sum(group => if has(group, choice) { group.testers } else { 0 })
}

spec fn devices_with_pair(groups: [Group], a: Choice, b: Choice) -> Int {
  groups.sum(group => if has_pair(group, a, b) { group.devices } else { 0 })
}

spec fn testers_with_pair(groups: [Group], a: Choice, b: Choice) -> Int {
  groups.sum(group => if has_pair(group, a, b) { group.testers } else { 0 })
}

spec fn is_blind_spot(groups: [Group], a: Choice, b: Choice) -> Bool {
  testers_with(groups, a) > 0
    and testers_with(groups, b) > 0
    and devices_with_pair(groups, a, b) > 0
    and testers_with_pair(groups, a, b) == 0
}

// A card names a real blind spot, and its three figures are right.
spec fn is_true_of(groups: [Group], spot: BlindSpot) -> Bool {
  is_blind_spot(groups, spot.first.choice, spot.second.choice)
    and spot.first.testers == testers_with(groups, spot.first.choice)
    and spot.second.testers == testers_with(groups, spot.second.choice)
    and spot.devices == devices_with_pair(groups, spot.first.choice, spot.second.choice)
}

spec fn pair_of(spot: BlindSpot) -> (Choice, Choice) { (spot.first.choice, spot.second.choice) }

// Returns the blind spots with the most devices first.
pub fn find(groups: [Group]) -> List<BlindSpot> {
  claim every spot in result { is_true_of(groups, spot) }

  // None is missed, and none is listed twice.
  claim every a: Choice {
    every b: Choice {
      if is_blind_spot(groups, a, b) {
        any spot in result { pair_of(spot) == (a, b) }
      }
    }
  }

  claim every later in 0..result.size {
    every earlier in 0..later { pair_of(result[earlier]) != pair_of(result[later]) }
  }

  claim every at in 1..result.size { result[at - 1].devices >= result[at].devices }

  // "No tester has both" is never said of a pair that someone has tried.
  claim every spot in result {
    every group in groups {
      if has(group, spot.first.choice) and has(group, spot.second.choice) { group.testers == 0 }
    }
  }

  alone = count_choices(groups)
  together = count_pairs(groups)
  var found = List<BlindSpot>()
  for (a, b), (devices, testers) in together {
    invariant every spot in found { is_true_of(groups, spot) and not _rest.has(pair_of(spot)) }
    invariant every later in 0..found.size {
      every earlier in 0..later { pair_of(found[earlier]) != pair_of(found[later]) }
    }

    invariant every pair, _ in together {
      if is_blind_spot(groups, pair.0, pair.1) and not _rest.has(pair) {
        any spot in found { pair_of(spot) == pair }
      }
    }

    (first, second) = (Half { choice: a, testers: alone[a] }, Half { choice: b, testers: alone[b] })
    if testers == 0 and first.testers > 0 and second.testers > 0 {
      found.push(BlindSpot { first, second, devices })
    }
  }

  found.sorted_by(spot => -spot.devices)
}

// The testers that have each choice.
fn count_choices(groups: [Group]) -> Map<Choice, Int> {
  claim every a: Choice { (result.get(a) else 0) == testers_with(groups, a) }

  var alone = Map<Choice, Int>()
  for done, group in groups {
    invariant every a: Choice { (alone.get(a) else 0) == testers_with(groups[..done], a) }

    for at, choice in choices_of(group) {
      invariant every a: Choice {
        is_done = Int(a.facet) < at and has(group, a)
        (alone.get(a) else 0)
          == testers_with(groups[..done], a) + if is_done { group.testers } else { 0 }
      }

      alone.get_or_insert(choice, 0) += group.testers
    }
  }

  alone
}

// The devices and the testers that have each pair that's in use.
fn count_pairs(groups: [Group]) -> Map<(Choice, Choice), (Int, Int)> {
  claim every pair: (Choice, Choice) { (result.get(pair) else (0, 0)) == pair_counts(groups, pair) }
  claim every _, (devices, _) in result { devices > 0 }

  var together = Map<(Choice, Choice), (Int, Int)>()
  for done, group in groups {
    invariant every _, (devices, _) in together { devices > 0 }
    invariant every pair: (Choice, Choice) {
      (together.get(pair) else (0, 0)) == pair_counts(groups[..done], pair)
    }

    choices = choices_of(group)
    for at, first in choices {
      invariant every _, (devices, _) in together { devices > 0 }
      invariant every pair: (Choice, Choice) {
        is_done = Int(pair.0.facet) < at
        (together.get(pair) else (0, 0)) == pair_counts(groups[..done + Int(is_done)], pair)
      }

      for next in at + 1..choices.size {
        invariant every _, (devices, _) in together { devices > 0 }
        invariant every pair: (Choice, Choice) {
          is_done = Int(pair.0.facet) < at or (Int(pair.0.facet) == at and Int(pair.1.facet) < next)
          (together.get(pair) else (0, 0)) == pair_counts(groups[..done + Int(is_done)], pair)
        }

        edit counts = together.get_or_insert((first, choices[next]), (0, 0))
        counts = (counts.0 + group.devices, counts.1 + group.testers)
      }
    }
  }

  together
}

spec fn pair_counts(groups: [Group], pair: (Choice, Choice)) -> (Int, Int) {
  (devices_with_pair(groups, pair.0, pair.1), testers_with_pair(groups, pair.0, pair.1))
}

fn choices_of(group: Group) -> List<Choice> {
  claim result.size == 4
  claim every at, choice in result { Int(choice.facet) == at and has(group, choice) }

  Facet.all.map(facet => Choice { facet, value: group.combination.value(facet) })
}

pub fn BlindSpot.choices(self) -> List<Choice> { [@first.choice, @second.choice] }
