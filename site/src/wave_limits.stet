// The two numbers that shape a wave, and the fields that are tied to them.
import ./wave { Limit, Target }

// Each is none while its field is blank or wrong, so no wave is planned from a number that isn't on
// screen.
pub var limit: Limit? = 100
pub var target: Target? = 10

pub live complaint: Text? = match (@limit, @target) {
  (none, _) => "Give a size limit from 0 to {wave.max_limit.with_commas()}."
  (_, none) => "Give from 1 to {wave.max_target} testers per combination."
  else => none
}

pub view WaveLimits() {
  <div class="limit">
    <label for="limit">"Size limit"</label>
    <input id="limit" inputmode="numeric" value={edit @limit}/>
    <input type="range" aria-label="Size limit slider" min="0" max="400" value={edit @limit}/>
  </div>
  <div class="limit">
    <label for="target">"Testers per combination"</label>
    <input id="target" inputmode="numeric" value={edit @target}/>
    <input
      type="range"
      aria-label="Testers per combination slider"
      min="1"
      max="40"
      value={edit @target}
    />
  </div>
}
