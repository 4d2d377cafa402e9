// Sorts the ways in which a request can end.
import web

// A gateway can give up on a request that the site behind it is still working on.
pub fn may_act_later(outcome: web.SendResult) -> Bool {
  match outcome {
    :response(response) => response.status is 202 | 408 | 499..=599
    :not_sent(_) | :invalid(_) => false
    :too_large(_, _) | :truncated(_, _) | :lost(_) | :timed_out | :canceled(_) => true
  }
}

pub fn is_blip(outcome: web.SendResult) -> Bool {
  claim if outcome is :response(response) { result == (response.status is 502 | 503 | 504) }

  match outcome {
    :response(response) => response.status is 502..=504
    :not_sent(cause) => not cause.is_lasting()
    :lost(_) | :timed_out => true
    :truncated(_, :ended_early | :stream_reset(_) | :bad_headers | :unmarked_end) => true
    :truncated(_, :timed_out | :stalled | :out_of_time) => true
    :truncated(status, _) | :too_large(status, _) => status is 502..=504
    :invalid(_) | :canceled(_) => false
  }
}

pub spec fn was_blip() -> Bool { last web.Client.send returned outcome and is_blip(outcome) }

pub fn describe(outcome: web.SendResult) -> Text {
  match outcome {
    :timed_out => "no answer in time"
    :invalid(_) => "its path or headers can't be sent"  // The library's reason may quote a value.
    else => outcome.describe()
  }
}
