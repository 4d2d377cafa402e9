// The line of journeys that are waiting for a user. It ends with its patrol, so it isn't saved.
import tasks

// The users that each journey may take, from the one that has waited longest.
pub type Line { waiters: Map<Text, Set<Text>> = Map() }

pub shared port Waiting = Line { join, leave, has, first_ahead }

pub fn Line.new() -> Line { Line {} }

// A journey is in the line for as long as it keeps this.
pub unique type Place { journey: Text } cleanup Waiting.leave(journey)

const line_moved = tasks.Notify.new()

fn Line.join(edit self, journey: Str, candidates: [Text]) -> Place {
  @waiters[journey] = Set.of(candidates)
  Place { journey }
}

fn Line.leave(edit self, journey: Str) {
  @waiters.retain((name, _) => name != journey)
  line_moved.wake_all()
}

fn Line.has(self, journey: Str) -> Bool { @waiters.has(journey) }

// The first journey that may take one of these users, if that has waited longer than this one.
fn Line.first_ahead(self, journey: Str, users: [Text]) -> Text? {
  for name, candidates in @waiters {
    if name == journey { break }
    if users.any(user => candidates.has(user)) { return name }
  }

  none
}

// Waits for that journey to leave the line.
pub fn let_go_first(journey: Str, patience: Duration) {
  _ = line_moved.wait_until(patience, () => not Waiting.has(journey))
}
