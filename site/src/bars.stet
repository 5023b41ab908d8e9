// The bars that several charts share.
import ./evidence { Assessed, Standing }
import ./tally
import ./wording

pub fn percent_of(part: Int, whole: Int) -> F64 {
  if whole == 0 { 0.0 } else { (100.0 * F64(part) / F64(whole)).round_to(2) }
}

// The groups' devices as a share of `whole`, split by how much is known about them.
pub view StandingBar(groups: List<Assessed>, whole: Int) {
  <span class="bar">
    for standing in Standing.all {
      devices = tally.devices_with(groups, standing)
      if devices > 0 {
        <span data-standing={standing.name} style.width="{percent_of(devices, whole)}%"></span>
      }
    }
  </span>
}

// How high a group's failure rate could be, on a scale from 0 to 100%. An unknown rate could be
// anything, so its hatching fills the scale.
pub view RateBar(assessed: Assessed) {
  live per_mille = assessed.worst_rate() else 1000

  <span class="rate">
    <span class="bar track">
      <span
        data-standing={assessed.standing().name}
        style.width="{percent_of(@per_mille, 1000)}%"
      ></span>
    </span>
    <span>{wording.worst_rate(assessed)}</span>
  </span>
}
