// How many calls fit in the open files that the system allows. All languages share those, so if
// the calls that have stalled could use them up, a healthy language's cues would go unchecked.
import io
import unix { Process }

// The files that the program keeps for itself, and how many of those it may open after it starts.
const own_files = 16
const opened_later = 8

// The most handshakes that take a second file at once. The runtime was measured at 34.
const handshake_files = 48

// Returns how many calls may be open at once, in all languages together. It may be 0 or less.
pub fn room_for_calls() -> Int {
  // The soft limit is the one that applies, and the runtime has raised it as far as it can.
  :ok(limit, _) = Process.resource_limit(:files) else return unix.unlimited

  // Each call is allowed its connection and one more, for an https handshake or a second address.
  room = (limit - own_files) / 2

  // Files inherited from the parent may take some of that margin, but none that handshakes need.
  // Not every system lists them.
  open = io.list_names("/proc/self/fd") catch io.Error { reason: :missing | :denied, .. } {
    return room
  }

  free = limit - open.size - opened_later
  min(room, max(free / 2, free - handshake_files))
}

// Returns how many calls each language can make at once, up to `wanted`, or 0 if none would fit.
pub fn most_calls(wanted: Int, cue_counts: [Size], room: Int) -> Int {
  require wanted >= 1

  claim 0 <= result <= wanted

  // A language makes no more calls at once than it has cues.
  claim result == 0 or cue_counts.sum(cue_count => min(result, cue_count)) <= room

  // Nothing that would fit is held back.
  claim every more in result + 1..=wanted {
    cue_counts.sum(cue_count => min(more, cue_count)) > room
  }

  if calls_at_once(wanted, cue_counts) <= room { return wanted }

  var calls = 0
  while calls_at_once(calls + 1, cue_counts) <= room { calls += 1 }
  calls
}

fn calls_at_once(calls: Int, cue_counts: [Size]) -> Int {
  cue_counts.sum(cue_count => min(calls, cue_count))
}
