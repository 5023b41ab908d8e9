// Takes the build that fixes a failing group.
import ./dashboard
import ./device { Build, max_build }

pub view FixForm(id: Size, failed_on: Build) {
  var build: Build? = Build.of(failed_on + 1)
  var complaint: Text? = none

  fn mark_fixed() {
    chosen = @build else {
      @complaint = "Give a whole number from {failed_on + 1} to {max_build}."
      return
    }

    dashboard.mark_fixed(id, chosen) catch problem { @complaint = problem.message }
  }

  if failed_on == max_build {
    <p>
      "It failed on build {failed_on}, the highest there can be, so it can't be marked as fixed."
    </p>
  } else {
    <form class="fix" novalidate on.submit={mark_fixed()}>
      <label>
        "Fixed in build"
        <input inputmode="numeric" value={edit @build} on.input={@complaint = none}/>
      </label>
      <button class="primary">"Mark as fixed"</button>
      if @complaint is some(message) { <p class="alert danger" role="alert">{message}</p> }
      <p class="muted">
        "It failed on build {failed_on}. A fix is taken on your word, and sets aside this combination's trials on earlier builds, passes too."
      </p>
    </form>
  }
}
