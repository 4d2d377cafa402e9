// The line of journeys that are waiting for a user. It ends with its patrol, so it isn't saved.
import tasks

// The users that each journey may take, from the one that has waited longest.
pub type LineState { waiters: Map<Text, Set<Text>> = Map() }

pub shared port Line = LineState { join, leave, has, first_ahead }

pub fn LineState.new() -> LineState { LineState {} }

// A journey is in the line for as long as it keeps this.
pub unique type Place { journey: Text } cleanup Line.leave(journey)

// Why a journey has to wait. Its users may be on loan, or another journey may have the first
// choice.
pub type Delay = on_loan | behind(journey: Text)

const line_moved = tasks.Notify.new()
const user_returned = tasks.Notify.new()

fn LineState.join(edit self, journey: Str, candidates: [Text]) -> Place {
  @waiters[journey] = Set.of(candidates)
  Place { journey }
}

fn LineState.leave(edit self, journey: Str) {
  @waiters.retain((name, _) => name != journey)
  line_moved.wake_all()
}

fn LineState.has(self, journey: Str) -> Bool { @waiters.has(journey) }

// The first journey that may take one of these users, if that has waited longer than this one.
fn LineState.first_ahead(self, journey: Str, users: [Text]) -> Text? {
  for name, candidates in @waiters {
    if name == journey { break }
    if users.any(user => candidates.has(user)) { return name }
  }

  none
}

// Returns when it's worth asking again.
pub fn wait_out(delay: Delay) {
  patience = 1s  // Another process may restore a user, and that wakes nobody.
  match delay {
    :on_loan => _ = user_returned.wait(patience)
    :behind(earlier) => _ = line_moved.wait_until(patience, () => not Line.has(earlier))
  }
}

pub fn wake_for_returned_user() { user_returned.wake_all() }
