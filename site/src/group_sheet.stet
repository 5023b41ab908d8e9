// One combination in full: its ceiling, who tested it, and what more testers would show.
import icons { Icon }
import widgets/dialog
import ./bars { RateBar }
import ./combination_name { CombinationName }
import ./dashboard
import ./evidence { Assessed }
import ./fix_form { FixForm }
import ./rollout { Group }
import ./tester_list
import ./wording

pub view GroupSheet(assessed: Assessed) {
  live group = assessed.group
  live asked = dashboard.proposed.asked_of(@group.id)
  live failed_on = dashboard.current.failed_on(@group.id)

  <dialog.Sheet
    side={:right}
    class="group-sheet"
    aria-labelledby="group-title"
    tabindex="-1"
    on.close={dashboard.inspect(none)}
  >
    <header>
      <span class="standing" data-standing={assessed.standing().name}>
        {assessed.standing().label}
      </span>
      <button class="ghost icon" aria-label="Close" on.click={dashboard.inspect(none)}>
        <Icon name={icons.x}/>
      </button>
    </header>
    <h2 id="group-title"><CombinationName combination={@group.combination}/></h2>
    <p class="finding">{wording.finding(assessed, dashboard.confidence)}</p>
    if @group.fixed_in is some(build) {
      <p class="fixed">"Fixed in build {build}. Its trials on earlier builds are set aside."</p>
    }
    if @asked > 0 {
      <p>"The next wave adds {@asked.with_noun("tester")} here."</p>
    }
    if @failed_on is some(build) { <FixForm id={@group.id} failed_on={build}/> }
    <Prospects assessed={assessed}/>
    if @group.testers > 0 { <Testers group={@group}/> }
    if @group.fixed_in is not none { <Awaiting group={@group}/> }
  </dialog.Sheet>
}

view Prospects(assessed: Assessed) {
  <section class="prospects">
    <h3>"How high its failure rate could be"</h3>
    <div class="line"><span>"Now"</span><RateBar assessed={assessed}/></div>
    for later in evidence.prospects(assessed.group, dashboard.confidence) key later.group.testers {
      <div class="line">
        <span>"If {(later.group.testers - assessed.group.testers).with_commas()} more pass"</span>
        <RateBar assessed={later}/>
      </div>
    }
  </section>
}

view Testers(group: Group) {
  live testers = tester_list.choose(dashboard.current, group.id)
  live most = @testers.map(line => line.trial.sign_ins).max() else 0

  <section class="testers">
    <h3>"{group.sign_ins.with_noun("sign-in")} from {group.testers.with_noun("tester")}"</h3>
    for line in @testers {
      trial = line.trial
      <div class="line">
        <span>{line.name}</span>
        <span class="rate">
          <span class="bar">
            <span class="sign-ins" style.width="{bars.percent_of(trial.sign_ins, @most)}%"></span>
          </span>
          <span>{trial.sign_ins.with_commas()}</span>
        </span>
        if trial.failures > 0 {
          <small class="danger">"{trial.failures.with_commas()} failed"</small>
        }
      </div>
    }
    <p class="muted">
      "{wording.listed_testers(group, @testers)} A device counts as one tester, however often it signs in."
    </p>
  </section>
}

view Awaiting(group: Group) {
  live list = tester_list.awaiting_on_sheet(dashboard.current, group.id)

  if @list.total > 0 {
    <section class="retests">
      <h3>{wording.awaiting(@list.total)}</h3>
      for line in @list.lines {
        <div class="line">
          <span>{line.name}</span>
          <span class="muted">
            "{line.trial.failures.with_commas()} of {line.trial.sign_ins.with_noun("sign-in")} failed"
          </span>
        </div>
      }
      <p class="muted">{wording.listed_awaiting(@list)}</p>
    </section>
  }
}
