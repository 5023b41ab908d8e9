// Adds a file of results to the open fleet.
import browser
import widgets/dialog
import ./csv_chooser { CsvChooser }
import ./dashboard
import ./direction

const example = """
  system,browser,reader,task,tester,sign_ins,failures,build
  iPadOS,Safari,Tap pad,Field visit,PAD-004,12,0,2
  """

pub view ResultsDialog(on.close) {
  var complaint: Text? = none

  action add(files: List<File>) {
    queue if running

    @complaint = none
    [file] = files else {
      @complaint = csv_chooser.one_file_only
      return
    }

    {
      fleet = dashboard.fleets_opened
      results = await csv_chooser.read_document(file)

      // Another fleet may have been opened while a slow file was read.
      if dashboard.fleets_opened != fleet { return }
      dashboard.add_results(results)
    } catch problem {
      @complaint = "{direction.isolated(Files.name(file))} wasn't added. {problem.message}"
      return
    }

    await on.close()
  }

  <dialog.Dialog class="reading" aria-labelledby="results-title" on.close={on.close()}>
    <h2 id="results-title">"Add results"</h2>
    <CsvChooser complaint={@complaint} on.files={add(value)}/>
    <p>
      "Give rows for each "
      <code>"tester"</code>
      ", as in the counts, and the "
      <code>"build"</code>
      " that its sign-ins ran on. A blank build is 1, but a fixed combination's rows need one, and every row does if any sign-in is on a later build. Adding a file twice adds its sign-ins twice."
    </p>
    <pre>{example}</pre>
    <footer><button on.click={on.close()}>"Close"</button></footer>
  </dialog.Dialog>
}
