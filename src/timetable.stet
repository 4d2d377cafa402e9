// Which journeys are waiting for a walk, and so may make a trial. It ends with its patrol, so it
// isn't saved.
import tasks

pub type Standing =
  | due_from(MonotonicTime)
  | skipped  // in its last turn
  | called   // to make a trial, after it skipped
  | served   // It's being walked, or has no more turns.

pub type Timetable { standings: Map<Text, Standing> = Map() }

pub shared port Schedule = Timetable { set, call, is_called, has_skips, contenders }

pub fn Timetable.new() -> Timetable { Timetable {} }

const journey_called = tasks.Notify.new()

fn Timetable.set(edit self, journey: Str, standing: Standing) { @standings[journey] = standing }

// A journey that's due needs no call, since it's about to ask for a user anyway.
fn Timetable.call(edit self, journey: Str) {
  if @standings.get(journey) is not some(:skipped) { return }
  @standings[journey] = :called
  journey_called.wake_all()
}

fn Timetable.is_called(self, journey: Str) -> Bool { @standings.get(journey) is some(:called) }

fn Timetable.has_skips(self) -> Bool { @standings.any((_, standing) => standing is :skipped) }

fn Timetable.contenders(self, now: MonotonicTime) -> Set<Text> {
  var found = Set<Text>()
  for journey, standing in @standings {
    is_waiting = match standing {
      :due_from(turn) => turn <= now
      :skipped | :called => true
      :served => false
    }

    if is_waiting { found.add(journey) }
  }

  found
}

// Returns early if the journey is called, or the task is canceled.
pub fn rest(journey: Str, pause: Duration) {
  _ = journey_called.wait_until(pause, () => Schedule.is_called(journey))
}
