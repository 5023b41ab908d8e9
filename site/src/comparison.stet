// Compares the pilot's makeup with the fleet's, one facet at a time.
import ./combination { Facet }
import ./evidence { Assessed }
import ./selection { Selection }
import ./tally { Segment, Tally }

pub data Comparison { rows: List<Segment>, whole: Tally }

// A facet's chart follows the choices in the other facets but not its own, so that the rest of its
// values can still be chosen. Its rows keep their places, even those that are left empty.
pub fn compare(groups: [Assessed], facet: Facet, selection: Selection) -> Comparison {
  others = selection.without(facet)
  Comparison {
    rows: tally.segments(groups, facet)
      .map(row => Segment { value: row.value, groups: others.narrow(row.groups) }),
    whole: Tally.of(others.narrow(groups)),
  }
}

// The first `count` rows, and any later ones that are chosen, so that a choice is never hidden.
pub fn Comparison.first_and_chosen(self, count: Int, chosen: [Text]) -> List<Segment> {
  var kept = List<Segment>()
  for at, row in @rows {
    if at < count or chosen.has(row.value) { kept.push(row) }
  }

  kept
}
