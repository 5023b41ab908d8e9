// Why a file or a fix is refused, in a sentence for the person who gave it.
pub data Problem { message: Text }

pub fn problem_at(line: Int, message: Str) -> Problem {
  Problem { message: "Line {line}: {message}" }
}
