// The editor's commands, which come on standard input while the checks run.
import io
import tasks
import ./gates { Gates }
import ./quoting

// Runs `work`, and obeys commands until it's done.
pub fn obey_during<R: Owned, E>(work: fn() -> R fails E) -> R fails E {
  tasks.cancel_when(work, () => {
    io.each_stdin_line(line => obey(line.utf8_lossy())) catch e {
      if not tasks.is_canceled() { Log.line("subcheck: can't read commands any more: {e}") }
    }

    // Returning would cancel the work, and the end of the input isn't a request to stop.
    _ = tasks.sleep(forever)
  })
}

fn obey(command: Str) {
  match command.words().list() {
    [] => {}
    ["cancel", language] => cancel(language)
    else => ignore(command)
  }
}

// This doesn't use Log, which would cut a long line short.
fn ignore(line: Str) {
  io.print_error(
    "subcheck: ignored {quoting.quote(line)} on standard input. "
      + "The only command is: cancel CODE. In a shell's loop, add < /dev/null"
  )
}

fn cancel(language: Str) {
  if Gates.cancel(language) is some(admitted) {
    Log.line("subcheck: {language} admits no more cues, after {admitted}")
  } else {
    Log.line("subcheck: {language} isn't one of this run's languages")
  }
}
