// Adds a file of results to the open fleet.
import browser
import widgets/dialog
import ./csv_chooser { CsvChooser }
import ./dashboard

const example = """
  system,browser,reader,task,tester,sign_ins,failures,build
  iPadOS,Safari,Tap pad,Field visit,PAD-004,12,0,2
  """

pub view ResultsDialog(on.close) {
  var complaint: Text? = none

  // Results add up, so a file that's chosen while another is being read mustn't cancel it.
  action add(files: List<File>) {
    queue if running

    // If another fleet is opened while a slow file is read, the file is dropped.
    fleet = dashboard.fleets_opened
    @complaint = none
    @complaint = await csv_chooser.use_file(files, "added", results => {
      if dashboard.fleets_opened == fleet { dashboard.add_results(results) }
    })

    if @complaint is none and dashboard.fleets_opened == fleet { await on.close() }
  }

  <dialog.Dialog class="reading" aria-labelledby="results-title" on.close={on.close()}>
    <h2 id="results-title">"Add results"</h2>
    <CsvChooser complaint={@complaint} on.files={add(value)}/>
    <p>
      "Give rows for each "
      <code>"tester"</code>
      ", as in the counts, and the "
      <code>"build"</code>
      " that its sign-ins ran on. A blank build is 1, but a fixed combination's rows need one, and every row does if any sign-in is on a later build. Adding a file twice adds its sign-ins twice."
    </p>
    <pre>{example}</pre>
    <footer><button on.click={on.close()}>"Close"</button></footer>
  </dialog.Dialog>
}
