// Takes one CSV file, which is chosen or dropped.
import browser
import uploads
import ./direction
import ./document { Document }
import ./problem { Problem }

pub view CsvChooser(complaint: Text?, on.files: List<File>) {
  <uploads.DropZone class="empty" on.files={on.files(value)}>
    <p>"Drop a CSV file here. It never leaves this browser."</p>
    <uploads.FileButton
      class="primary"
      accept=".csv,.tsv,.txt"
      multiple={false}
      on.files={on.files(value)}
    >
      "Choose a file"
    </uploads.FileButton>
  </uploads.DropZone>
  if complaint is some(message) { <p class="alert danger" role="alert">{message}</p> }
}

// Reads the file that was chosen, and passes it to `use`. Returns what to complain of, if anything.
// `verb` is what a refused file wasn't, such as "opened".
pub fn use_file(files: [File], verb: Str, use: fn(Document) fails Problem) -> Text? {
  [file] = files else return "Choose just one file."
  use(await read_document(file)) catch problem {
    return "{direction.isolated(Files.name(file))} wasn't {verb}. {problem.message}"
  }

  none
}

fn read_document(file: File) -> Document {
  if Files.size(file) > document.max_bytes {
    fail Problem { message: "It's larger than {document.max_megabytes} MB." }
  }

  // Files.read_text would drop a byte-order mark, and the file may be handed back as it came.
  bytes = await Files.read_bytes(file) else fail Problem { message: "It couldn't be read." }
  text = bytes.utf8() else fail Problem { message: "It isn't UTF-8 text." }
  Document { name: Files.name(file), text }
}
