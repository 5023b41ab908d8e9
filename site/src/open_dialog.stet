// Opens a file of usage counts. The page only changes once the whole file has been read.
import browser
import icons { Icon }
import uploads
import widgets/dialog
import ./dashboard
import ./rollout { Rollout }
import ./usage_file { Document, Problem }

const example = """
  system,browser,reader,task,devices,tester,sign_ins,failures
  macOS,Safari,USB reader,Desk sign-in,540,,,
  iPadOS,Safari,Tap pad,Field visit,280,,,
  macOS,Safari,USB reader,Desk sign-in,,MAC-017,26,0
  """

pub view OpenDialog(on.close) {
  var complaint: Text? = none

  action open(files: List<File>) {
    restart if running

    @complaint = none
    [file] = files else {
      @complaint = "Choose just one file."
      return
    }

    name = Files.name(file)
    (text, rollout) = (await read_counts(file)) catch problem {
      @complaint = "{name} wasn't opened. {problem.message}"
      return
    }

    dashboard.open_file(Document { name, text }, rollout)
    await on.close()
  }

  <dialog.Dialog class="reading" aria-labelledby="open-title" on.close={on.close()}>
    <h2 id="open-title">"Open your own usage counts"</h2>
    <uploads.DropZone class="empty" on.files={open(value)}>
      <p>"Drop a CSV file here. It never leaves this browser."</p>
      <uploads.FileButton
        class="primary"
        accept=".csv,.tsv,.txt"
        multiple={false}
        on.files={open(value)}
      >
        "Choose a file"
      </uploads.FileButton>
    </uploads.DropZone>
    if @complaint is some(message) { <p class="alert danger" role="alert">{message}</p> }
    <p>
      "Give each combination one row with its number of " <code>"devices"</code>
      ". Then add rows for each " <code>"tester"</code>
      ", with its sign-ins and how many of them failed. A tester can have many rows, but only one combination."
    </p>
    <pre>{example}</pre>
    <footer>
      <button on.click={download_counts()}>
        <Icon name={icons.download}/>"Download this fleet's counts"
      </button>
      <button on.click={on.close()}>"Close"</button>
    </footer>
  </dialog.Dialog>
}

fn read_counts(file: File) -> (Text, Rollout) {
  if Files.size(file) > usage_file.max_bytes {
    fail Problem { message: "It's larger than {usage_file.max_megabytes} MB." }
  }

  // Files.read_text would drop a byte-order mark, and the file may be handed back as it came.
  bytes = await Files.read_bytes(file) else fail Problem { message: "It couldn't be read." }
  text = bytes.utf8() else fail Problem { message: "It isn't UTF-8 text." }
  rollout = usage_file.parse(text)
  (text, rollout)
}

fn download_counts() {
  counts = usage_file.counts_file(dashboard.current, dashboard.source.document())
  Files.download(File([counts.text], counts.name))
}
