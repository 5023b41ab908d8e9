// The part of the fleet that the charts are narrowed to.
import ./combination { Combination, Facet }
import ./direction
import ./evidence { Assessed }

pub data Choice { facet: Facet, value: Text }

// Choices in one facet widen the selection, and choices in different facets narrow it.
pub data Selection { choices: List<Choice> = [] }

pub fn Selection.is_empty(self) -> Bool { @choices.is_empty() }

pub fn Selection.toggle(edit self, choice: Choice) {
  if @choices.has(choice) {
    @choices.retain(other => other != choice)
  } else {
    @choices.push(choice)
  }
}

pub fn Selection.values(self, facet: Facet) -> List<Text> {
  @choices.filter(choice => choice.facet == facet).map(choice => choice.value)
}

pub fn Selection.allows(self, facet: Facet, value: Str) -> Bool {
  chosen = @values(facet)
  chosen.is_empty() or chosen.has(value)
}

pub fn Selection.includes(self, combination: Combination) -> Bool {
  Facet.all.all(facet => @allows(facet, combination.value(facet)))
}

pub fn Selection.narrow(self, groups: [Assessed]) -> List<Assessed> {
  groups.filter(it => @includes(it.group.combination))
}

pub fn Selection.without(self, facet: Facet) -> Selection {
  Selection { choices: @choices.filter(choice => choice.facet != facet) }
}

// Such as "macOS or iPadOS · USB reader".
pub fn Selection.label(self) -> Text {
  Facet.all
    .map(facet => @values(facet).map(direction.isolated).join(" or "))
    .filter(part => not part.is_empty())
    .join(" · ")
}
