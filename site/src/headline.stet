// The verdict, and the four figures that lead to it.
import ./dashboard
import ./wording

pub view Headline() {
  live fleet = dashboard.fleet
  live awaiting_count = dashboard.current.awaiting_count()
  live verdict = wording.verdict(@fleet, @awaiting_count)

  <section class="headline">
    <h1>
      <span class.danger={@fleet.failed > 0}>{@verdict.0}</span>
      " "
      <em>{@verdict.1}</em>
    </h1>
    <dl class="figures">
      <Figure label="Sign-ins" number={@fleet.sign_ins}>"with the new software"</Figure>
      <Figure label="Testers" number={@fleet.testers}>"each device counted once"</Figure>
      <Figure label="Combinations tried" number={@fleet.groups - @fleet.unknown_groups}>
        "of {@fleet.groups.with_commas()} in use"
      </Figure>
      <Figure label="Unknown devices" number={@fleet.unknown_devices}>
        "of {@fleet.still_to_come().with_commas()} still to come"
      </Figure>
    </dl>
  </section>
}

view Figure(label: Str, number: Int, children: view()) {
  <div>
    <dt>{label}</dt>
    <dd class="amount">{number.with_commas()}</dd>
    <dd>children()</dd>
  </div>
}
