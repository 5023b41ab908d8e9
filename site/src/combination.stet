// The four things that tell one kind of device from another.
import unicode
import ./direction

pub table Facet | label: Str {
  system        | "System"
  browser       | "Browser"
  reader        | "Card reader"
  task          | "Task"
}

pub data Combination { system: Text, browser: Text, reader: Text, task: Text }

pub fn Combination.value(self, facet: Facet) -> Str {
  match facet {
    :system => @system
    :browser => @browser
    :reader => @reader
    :task => @task
  }
}

// A value that's too long for one line of a narrow column.
pub fn is_long(value: Str) -> Bool { unicode.display_width(value) > 14 }

pub fn Combination.values(self) -> List<Text> { [@system, @browser, @reader, @task] }

pub fn Combination.label(self) -> Text { @values().map(direction.isolated).join(" · ") }
