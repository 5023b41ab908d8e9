// The largest blind spots, each drawn as two circles with nobody where they overlap.
import ./blind_spots { BlindSpot, Half }
import ./dashboard
import ./direction

const shown_spots = 4

pub view BlindSpotCards() {
  live spots = blind_spots.find(dashboard.current.groups)

  <section class="panel" aria-labelledby="spots-title">
    <header>
      <hgroup>
        <h2 id="spots-title">"Tried apart, never together"</h2>
        <p>
          if @spots.is_empty() {
            "There are no pairs in use that testers have only tried apart."
          } else {
            "Each half of these pairs has testers, but no tester has both."
          }
          if @spots.size > shown_spots {
            " These are the largest {shown_spots} of {@spots.size.with_commas()}."
          }
        </p>
      </hgroup>
    </header>
    <div class="spots">
      for spot in @spots[..min(shown_spots, @spots.size)] key spot.choices() { <Card spot={spot}/> }
    </div>
  </section>
}

view Card(spot: BlindSpot) {
  live is_selected = dashboard.selected.choices == spot.choices()

  <button
    class="plain spot"
    aria-pressed={@is_selected}
    on.click={dashboard.select(if @is_selected { [] } else { spot.choices() })}
  >
    <span class="venn" aria-hidden="true">
      <span></span>
      <span><span data-standing="unknown"></span></span>
    </span>
    <span class="words">
      <strong>"{name_of(spot.first)} + {name_of(spot.second)}"</strong>
      <span class="missed">"{spot.devices.with_noun("device")}, no testers"</span>
      <Alone half={spot.first}/>
      <Alone half={spot.second}/>
    </span>
  </button>
}

view Alone(half: Half) {
  <small>"{name_of(half)}: {half.testers.with_noun("tester")}"</small>
}

fn name_of(half: Half) -> Text { direction.isolated(half.choice.value) }
