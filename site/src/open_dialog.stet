// Opens a file of usage counts. The page only changes once the whole file has been read.
import browser
import icons { Icon }
import widgets/dialog
import ./csv_chooser { CsvChooser }
import ./dashboard

const example = """
  system,browser,reader,task,devices,tester,sign_ins,failures
  macOS,Safari,USB reader,Desk sign-in,540,,,
  iPadOS,Safari,Tap pad,Field visit,280,,,
  macOS,Safari,USB reader,Desk sign-in,,MAC-017,26,0
  """

pub view OpenDialog(on.close) {
  var complaint: Text? = none

  // Counts replace the whole fleet, so only the last file that was chosen matters.
  action open(files: List<File>) {
    restart if running

    @complaint = none
    @complaint = await csv_chooser.use_file(files, "opened", counts => dashboard.open_file(counts))
    if @complaint is none { await on.close() }
  }

  <dialog.Dialog class="reading" aria-labelledby="open-title" on.close={on.close()}>
    <h2 id="open-title">"Open your own usage counts"</h2>
    <CsvChooser complaint={@complaint} on.files={open(value)}/>
    <p>
      "Give each combination one row with its number of " <code>"devices"</code>
      ". Then add rows for each " <code>"tester"</code>
      ", with its sign-ins and how many of them failed. A tester can have many rows, but only one combination."
    </p>
    <pre>{example}</pre>
    <p>
      "You can also give the "
      <code>"build"</code>
      " that a tester's sign-ins ran on, and the build that a combination was "
      <code>"fixed_in"</code> "."
    </p>
    <footer>
      <button on.click={dashboard.download_counts()}>
        <Icon name={icons.download}/>"Download this fleet's counts"
      </button>
      <button on.click={on.close()}>"Close"</button>
    </footer>
  </dialog.Dialog>
}
