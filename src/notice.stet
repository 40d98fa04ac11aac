// The line that says, for a few seconds, what came of a key or that the feed was replaced.
import ./board { CantUndo, Lapse, Refusal }
import ./events { Name }

pub type Notice =
  | feed_replaced
  | not_queued(Name, Refusal)
  | not_sent(Name)
  | canceled(Name)
  | put_back(Name)
  | cant_undo(CantUndo)

pub fn Notice.message(self) -> Text {
  match self {
    :feed_replaced => "The feed was replaced, so the board and the break queue have started again."
    :not_queued(name, refusal) => "{name} {refusal_words(refusal)}."
    :not_sent(name) => "{name} wasn't sent, as their break can't begin now."
    :canceled(name) => "{name}'s request was canceled. Press u to put it back."
    :put_back(name) => "{name}'s request is back in the queue."
    :cant_undo(why) => cant_undo_message(why)
  }
}

fn cant_undo_message(why: CantUndo) -> Text {
  match why {
    :nothing_canceled => "There's nothing to undo: you haven't canceled a request on this feed."
    :used_up => "There's nothing to undo: the last canceled request was already put back."
    :refused(name, refusal) => "Can't undo: {name} {refusal_words(refusal)}."
    :lapsed(name, lapse) => "Can't undo: {name} was sent, but has since {lapse_words(lapse)}."
    :needed(name, language) => "Can't undo: {name} was sent, but is now needed for {language}."
  }
}

table refusal_words(refusal: Refusal) -> Str {
  :not_signed_in    => "isn't signed in"
  :absent           => "is absent"
  :already_on_break => "is already on a break"
  :already_queued   => "is already in the queue"
}

table lapse_words(lapse: Lapse) -> Str {
  :answered_call => "answered a call"
  :went_off_duty => "been off duty"
}
