// Finds the gaps that no single chart shows: two things that the pilot has each tried, but never on
// one device.
import ./combination { Facet }
import ./rollout { Group }
import ./selection { Choice }

// One half of a pair, and how many testers have it.
pub data Half { choice: Choice, testers: Int }

pub data BlindSpot { first: Half, second: Half, devices: Int }

// Returns the blind spots with the most devices first.
pub fn find(groups: [Group]) -> List<BlindSpot> {
  var alone = Map<Choice, Int>(), together = Map<(Choice, Choice), (Int, Int)>()
  for group in groups {
    choices = Facet.all.map(facet => Choice { facet, value: group.combination.value(facet) })
    for at, first in choices {
      alone.get_or_insert(first, 0) += group.testers
      for second in choices[at + 1..] {
        edit counts = together.get_or_insert((first, second), (0, 0))
        counts = (counts.0 + group.devices, counts.1 + group.testers)
      }
    }
  }

  var found = List<BlindSpot>()
  for (a, b), (devices, testers) in together {
    (first, second) = (Half { choice: a, testers: alone[a] }, Half { choice: b, testers: alone[b] })
    if testers == 0 and first.testers > 0 and second.testers > 0 {
      found.push(BlindSpot { first, second, devices })
    }
  }

  found.sorted_by(spot => -spot.devices)
}

pub fn BlindSpot.choices(self) -> List<Choice> { [@first.choice, @second.choice] }
