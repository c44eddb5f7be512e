// All that `r` can say. It says one of the first three of these, and the last may follow.
import io
import ./changes { Changes }

// What a reading has cost me: the open note's file, if that has gone, and steps of the trail.
pub data Losses { open_file: Text? = none, steps: Size = 0 }

pub fn unreadable(error: io.Error) -> Text { "The folder can't be read: {error.reason}" }

pub fn no_notes(problems: [Text]) -> Text {
  first = problems.first() else return "The folder has no notes now"
  "The folder has no notes now. {problems.size.with_commas()} left out. {first}"
}

pub fn read_again(found: Changes, losses: Losses, left_out: Size) -> Text {
  var message = "Read again: {summary(found)}"
  if losses.open_file is some(path) { message = followed_by(message, "{path} has gone.") }
  if losses.steps > 0 {
    steps = losses.steps.with_noun("step was", "steps were")
    message = followed_by(message, "{steps} dropped from the trail.")
  }

  if left_out > 0 {
    message = followed_by(message, "{left_out.with_noun("file is", "files are")} left out.")
  }

  message
}

// A step of the trail says this when it's next shown, so `message` may be another key's, or empty.
pub fn with_lost_place(message: Str, title: Str) -> Text {
  followed_by(message, "{title} has changed.")
}

fn summary(found: Changes) -> Text {
  if found.is_empty() { return "nothing has changed" }
  (added, changed, gone) = (found.added, found.changed, found.gone)
  "{added.with_commas()} new, {changed.with_commas()} changed, {gone.with_commas()} gone"
}

// A message of one sentence may have no full stop.
fn followed_by(message: Str, sentence: Str) -> Text {
  if message.is_empty() { sentence } else { "{message.trim_suffix(".")}. {sentence}" }
}
