import ./combination { Combination }
import ./direction

// A combination's label, which wraps between its values and not inside them.
pub view CombinationName(combination: Combination) {
  <span class="combination">
    values = combination.values()
    for at, value in values key at {
      // Each dot is kept with the value before it, so that no line starts with one.
      is_last = at == values.size - 1
      if at > 0 { " " }
      <span>
        {direction.isolated(value)} if not is_last { " ·" }
      </span>
    }
  </span>
}
