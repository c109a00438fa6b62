// Proves what no email gives away. Nothing calls this code. It isn't in privacy.stet, since
// `letter_if_true` would then have to be public, and that can tell whose turn it is.
part of state

// Apart from a friend's own turn or rest, no letter depends on the secrets or on a home.
pub fn letters_keep_secrets(
  db: State,
  other: State,
  recipient_id: Text,
  circle_id: Text,
  subject: Subject,
  now: Moment,
) -> Bool fails nothing {
  claim result

  if subject is :need(_, :your_turn) | :circle(:resting) { return true }
  notice = Notice { recipient_id, circle_id, subject }
  swapped = State { ..(copy db).with_secrets_of(other), homes: copy other.homes }
  (letter, other_letter) = (db.letter_if_true(notice, now), swapped.letter_if_true(notice, now))
  letter == other_letter
}

// No letter at all depends on a repeat's last day or its other days.
pub fn letters_leave_out_repeats(
  db: State,
  other: State,
  recipient_id: Text,
  circle_id: Text,
  subject: Subject,
  now: Moment,
) -> Bool fails nothing {
  claim result

  notice = Notice { recipient_id, circle_id, subject }
  swapped = (copy db).with_repeats_of(other)
  (letter, other_letter) = (db.letter_if_true(notice, now), swapped.letter_if_true(notice, now))
  letter == other_letter
}
