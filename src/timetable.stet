// When each journey's next turn is, and which are waiting for a walk and so may make a trial. It
// ends with its patrol, so it isn't saved.
import tasks
import ./scripts { Journey }

pub type Standing =
  | due_from(MonotonicTime)
  | skipped  // in its last turn
  | called   // to make a trial, after it skipped
  | served   // It's being walked, or has no more turns.

pub type TimetableState { standings: Map<Text, Standing> = Map() }

pub shared port Timetable = TimetableState { set, call, is_called, has_skips, contenders }

pub fn TimetableState.new() -> TimetableState { TimetableState {} }

const journey_called = tasks.Notify.new()
const turn_ended = tasks.Notify.new()

fn TimetableState.set(edit self, journey: Str, standing: Standing) {
  @standings[journey] = standing
}

// A journey that's due needs no call, since it's about to ask for a user anyway.
fn TimetableState.call(edit self, journey: Str) {
  if @standings.get(journey) is not some(:skipped) { return }
  @standings[journey] = :called
  journey_called.wake_all()
}

fn TimetableState.is_called(self, journey: Str) -> Bool { @standings.get(journey) is some(:called) }

fn TimetableState.has_skips(self) -> Bool { @standings.any((_, standing) => standing is :skipped) }

fn TimetableState.contenders(self, now: MonotonicTime) -> Set<Text> {
  var found = Set<Text>()
  for journey, standing in @standings {
    is_waiting = match standing {
      :due_from(turn) => turn <= now
      :skipped | :called => true
      :served => false
    }

    if is_waiting { found.add(journey) }
  }

  found
}

// Makes every journey due, and returns the time that their turns are counted from. Call it before
// any journey's task starts, or the first to start would make the trial.
pub fn start(journeys: [Journey]) -> MonotonicTime {
  now = Clock.monotonic()
  for journey in journeys { Timetable.set(journey.name, :due_from(now)) }
  now
}

// Ends the journey's turn. Returns early if it's called to make a trial, or the task is canceled.
pub fn wait_for_next_turn(journey: Journey, started: MonotonicTime, is_skipped: Bool) {
  now = Clock.monotonic()
  pause = time_to_next_turn(now - started, journey.every.length)
  Timetable.set(journey.name, if is_skipped { :skipped } else { :due_from(now + pause) })
  turn_ended.wake_all()
  _ = journey_called.wait_until(pause, () => Timetable.is_called(journey.name))
}

pub fn wait_for_a_turn_to_end(patience: Duration) { _ = turn_ended.wait(patience) }

// Turns don't drift, and those that a slow round missed are skipped.
fn time_to_next_turn(elapsed: Duration, period: Duration) -> Duration {
  require period > 0s
  claim 0s < result <= period

  period - (elapsed - elapsed.round_down(period))
}
