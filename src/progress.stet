// The lines that `run` and `once` print as they go.
import io
import printf
import tasks
import time

// Unlike a print, this doesn't hold up the other journeys while nobody is reading. It's
// written however long ago the patrol was told to stop, which `as_cleanup` wouldn't allow.
pub fn announce(journey: Str, news: Str) {
  tasks.uncanceled(forever, () => write_line(journey, news))
}

// This is for the middle of a walk, which has to reach its cleanup whatever becomes of the output.
// If that's lost, the walk's result can't be announced either, and the patrol exits then.
pub fn mention(journey: Str, news: Str, patience: Duration) {
  tasks.limit_waits(patience, () => write_line(journey, news)) catch _ {}
}

fn write_line(journey: Str, news: Str) {
  line = printf.replace_control_chars("{time.format_ms(Clock.now())} {journey}: {news}")
  io.write_stdout("{line}\n")
}
