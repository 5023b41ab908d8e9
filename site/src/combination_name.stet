import ./combination { Combination }
import ./direction

// A combination's label, which wraps between its values and not inside them.
pub view CombinationName(combination: Combination) {
  <span class="combination">
    for at, value in combination.values() key at {
      if at > 0 { " " }
      <span>
        {direction.isolated(value)} if at < 3 { " ·" }
      </span>
    }
  </span>
}
