// How every command reads standard input and writes to standard error.
import io
import system

// A byte that isn't UTF-8 becomes U+FFFD, so that it only spoils its own line.
pub fn for_each_line(handle: fn(Str)) {
  var input = io.stdin()
  while input.read_line() is some(line) { handle(line.utf8_lossy()) }
}

pub fn complain(message: Str) { Log.line("rupee-words: {system.unquoted_line(message)}") }
