// The reasons for giving up on one file, after which the others are still done.
import io
import system
import ./first_line { FileRefusal }

pub type Failure = unreadable(io.Error) | refused(FileRefusal) | withheld

const why_withheld: LogLine =
  "not printed, since with + as neither a wall nor a door, tidying again would change it"

pub fn Failure.message(self, file_name: Str) -> LogLine {
  match self {
    :unreadable(cause) => "{cause}"
    :refused(refusal) => "{system.unquoted_line(file_name)}: {refusal.message}"
    :withheld => "{system.unquoted_line(file_name)}: {why_withheld}"
  }
}
