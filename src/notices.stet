// Who is emailed about what. A notice is saved in the change that causes it, and is put into words
// only when it's sent, so one that was held up never says something that's no longer true.
// letters.stet has the words, and delivery.stet takes them to the relay.
part of state

// Only an earlier release saves `:circle(:asked_to_join)`, which doesn't say who asked.
type Subject = circle(CircleNews) | need(number: Int, news: NeedNews) | newcomer(id: Text)

// All that a pass, a lapsed turn or a new offer may lead anyone to be told.
spec fn Subject.is_search_news(self) -> Bool {
  self is :need(_, :your_turn | :nobody_left) | :circle(:resting)
}

// The family mustn't learn even that such a notice exists.
fn Subject.is_secret(self) -> Bool { self is :need(_, :your_turn) | :circle(:resting) }

// A later notice replaces an earlier one to the same person on the same topic. Topics are saved, so
// a case that's renamed has to keep its old one.
fn Subject.topic(self) -> Text {
  match self {
    :circle(news) => news.name
    :need(number, :no_longer_needed | :back_on) => "{number} off or on"
    :need(number, :fell_through) => "{number} backed_out"
    :need(number, news) => "{number} {news.name}"
    :newcomer(id) => "newcomer {id}"
  }
}

// `serial` counts its recipient's notices on that topic. It's 0 if an earlier release saved it.
data Notice { recipient_id: Text, circle_id: Text, subject: Subject, serial: Int = 0 }

Notice is Json { is_saved = true }

data Notices {}

Notices is jobs.Queue {
  name = "notices"
  Value = Notice
}

// ## Queuing

fn State.tell(edit self, edit tx: Tx, recipient_id: Str, circle_id: Str, subject: Subject) {
  serial = @latest_serial(recipient_id, circle_id, subject) + 1
  @latest_notices.put((circle_id, recipient_id, subject.topic()), serial)

  // The family can tell whether their circle has notices waiting, so secret ones are queued apart.
  owner: Text = if subject.is_secret() { "turns in {circle_id}" } else { circle_id }
  Notices {}.add(edit tx, owner, Notice { recipient_id, circle_id, subject, serial })
}

fn State.latest_serial(self, recipient_id: Str, circle_id: Str, subject: Subject) -> Int {
  @latest_notices.get((circle_id, recipient_id, subject.topic())) else 0
}

fn State.tell_family(
  edit self,
  edit tx: Tx,
  circle_id: Str,
  subject: Subject,
  is_on_callers_screen: Bool = false,
) {
  for id in @family_ids(circle_id) {
    if not (is_on_callers_screen and id == tx.user_id) { @tell(edit tx, id, circle_id, subject) }
  }
}

// ## Whether an email goes

// Every check is here. A notice is dropped if a later one has replaced it, if its news is no
// longer true for its recipient, or if their account is disabled.
fn envelope_if_wanted(notice: Notice) -> delivery.Envelope? {
  db = database.state()
  if db.is_replaced(notice) { return none }
  letter = try db.letter_if_true(notice, Clock.now())
  recipient = try database.members().get(notice.recipient_id)
  if recipient.disabled { return none }
  delivery.Envelope { letter, to: recipient.name, circle_id: notice.circle_id }
}

fn State.is_replaced(self, notice: Notice) -> Bool {
  notice.serial != @latest_serial(notice.recipient_id, notice.circle_id, notice.subject)
}

fn State.letter_if_true(self, notice: Notice, now: Moment) -> Letter? {
  claim if result is not none {
    match notice.subject {
      :circle(:asked_to_join) | :need(_, :said_yes | :nobody_left | :fell_through) =>
        @memberships.row((notice.circle_id, notice.recipient_id))?.standing == :family
      :newcomer(id) => @memberships.row((notice.circle_id, notice.recipient_id))?.standing
          == :family
        and @memberships.row((notice.circle_id, id))?.standing == :waiting
      :need(number, :your_turn) =>
        @is_waiting_on((notice.circle_id, number), notice.recipient_id, now)
      :circle(:resting) => @is_at_rest(notice.circle_id, notice.recipient_id)
        and @memberships.row((notice.circle_id, notice.recipient_id))?.standing == :friend
      :need(number, :reminder | :back_on) => @needs.row((notice.circle_id, number))
          is some(promised)
        and promised.promise()?.friend_id == notice.recipient_id
        and now < promised.due_at
      :need(number, :thanked) =>
        @needs.row((notice.circle_id, number))?.promise()?.friend_id == notice.recipient_id
      :need(number, :no_longer_needed) =>
        @needs.row((notice.circle_id, number))?.promise()?.friend_id != notice.recipient_id
      :circle(:let_in) => true
    }
  }

  Notice { recipient_id, circle_id, subject, .. } = notice
  circle = try @circles.get(circle_id)
  match subject {
    :circle(:resting) if not @is_resting(circle_id, recipient_id) => none
    :circle(news) => letters.about_circle(news, circle, try @standing(circle_id, recipient_id))
    :newcomer(id) if @standing(circle_id, id) != :waiting => none
    :newcomer(_) =>
      letters.about_circle(:asked_to_join, circle, try @standing(circle_id, recipient_id))
    :need(number, news) => {
      need = try @needs.get((circle_id, number))
      if not @is_still_true(news, (circle_id, number), need, recipient_id, now) { return none }
      helper = if need.promise() is some(promise) { @names.get(promise.friend_id) } else { none }
      letters.about_need(news, circle, need, helper else "A friend")
    }
  }
}

fn State.is_still_true(
  self,
  news: NeedNews,
  key: NeedKey,
  need: Need,
  recipient_id: Str,
  now: Moment,
) -> Bool {
  is_family = @standing(key.0, recipient_id) == :family
  match news {
    :your_turn => need.status is :searching
      and @turns.get(key) is some(turn)
      and turn.friend_id == recipient_id
      and now < turn.ends_at
    :said_yes => is_family and need.status is :covered(_)
    :nobody_left => is_family and need.status is :nobody_left
    :fell_through => is_family and need.status is :searching | :nobody_left
    :reminder | :back_on => need.promise()?.friend_id == recipient_id and now < need.due_at
    :thanked => need.promise()?.friend_id == recipient_id
    :no_longer_needed => need.promise()?.friend_id != recipient_id
  }
}

// ## Sending

pub fn add_notice_sender(edit router: backend.Router) {
  router.background(() => Notices {}.run_calls(database, :one_peer, send_notice))
}

// Someone's emails about one request share a lane, so they reach the relay in order.
fn send_notice(job: jobs.Job<Notice>) {
  notice = job.value
  about = if notice.subject is :need(number, _) { "{number}" } else { notice.subject.topic() }
  lane: Text = "mail {notice.circle_id} {notice.recipient_id} {about}"
  delivery.send_in_order(lane, () => envelope_if_wanted(notice))
}
