// What the scenes share. Each starts on Monday 2027-03-01, just after 09:00 UTC.
import calls { Edit, ExportCall, Seen }
import time
import server/scenarios { Checkpoint, OutgoingCall, TestClient, checkpoint, move_clock, wait }
import ./account { joined, mailed_code }
import ./board { Posting, Progress, Request }
import ./circles
import ./helping
import ./homes { Directions, Home }
import ./invitations
import ./offers { Offer }
import ./repeats
import ./reset
import ./roster { Member }
import ./rows { Repeat }

pub data Household { id: Text, parent: TestClient }

// Has a parent join the site and start a circle.
pub fn household(
  parent_name: Str = "Maya",
  name: Str = "The Riveras",
  zone: Str = "UTC",
) -> Household {
  parent = joined(parent_name)
  Household { id: parent.send(Server.circles.start(name, zone)), parent }
}

pub fn Household.code(self) -> Text { @parent.send(Server.invitations.current_code(@id)) }

pub fn Household.member(self, name: Str) -> Member {
  @parent.send(Server.roster.list(@id)).first_where(it => it.name == name) else panic("not listed")
}

pub fn Household.ask_to_join(self, person: TestClient) {
  person.send(Server.invitations.ask_to_join(@code()))
}

// The parent lets in someone who is waiting.
pub fn Household.admit(self, name: Str, is_family: Bool = false) {
  @parent.send(Server.roster.let_in(@id, @member(name).id, is_family))
}

pub fn Household.remove(self, name: Str) {
  @parent.send(Server.roster.remove(@id, Seen.of(@member(name))))
}

pub fn Household.leave(self, person: TestClient) { person.send(Server.roster.leave(@id)) }

// Someone who has asked to join, and is waiting.
pub fn Household.newcomer(self, name: Str) -> TestClient {
  person = joined(name)
  @ask_to_join(person)
  person
}

pub fn Household.let_in(self, name: Str, is_family: Bool = false) -> TestClient {
  person = @newcomer(name)
  @admit(name, is_family)
  person
}

// A friend who has been let in and has made an offer.
pub fn Household.friend(
  self,
  name: Str,
  offer: Offer = Offer { kinds: [:yard], monthly_limit: 9 },
) -> TestClient {
  friend = @let_in(name)
  @change_offer(friend, offer)
  friend
}

pub fn Household.change_offer(self, friend: TestClient, offer: Offer) {
  _ = friend.send(Server.offers.change(@id, Edit.of(friend.send(Server.offers.mine(@id)), offer)))
}

// The call that gives the family its first address.
pub fn Household.moving_to(self, address: Str) -> ExportCall<Home> {
  Server.homes.change(@id, Edit.of(Home {}, Home { directions: Directions { address } }))
}

pub fn march(day: Int) -> time.Date { time.Date.of(2027, 3, day) else panic("not in March") }
pub fn april(day: Int) -> time.Date { time.Date.of(2027, 4, day) else panic("not in April") }

// Skips ahead to that time of a day in March, by UTC, and lets the server's jobs catch up.
pub fn skip_to(day: Int, into_day: Duration) {
  move_clock(march(day).start_of_day() + into_day - Clock.now())
  wait(5s)
}

pub fn mowing(day: time.Date = march(20)) -> Request {
  Request { kind: :yard, title: "Mow the lawn", details: "", day, time: none }
}

pub fn pickup(day: time.Date) -> Request {
  Request {
    kind: :pickup,
    title: "Pick up Sofia",
    details: "She waits at the side door.",
    day,
    time: time.TimeOfDay.of(15, 5, 0),
  }
}

pub fn Household.post(self, request: Request) -> Int {
  @parent.send(Server.board.post(@id, request))
}

// At 10 am on that day of March, the family asks for mowing eight days later.
pub fn Household.post_on(self, day: Int) -> Int {
  skip_to(day, 10h)
  @post(mowing(march(day + 8)))
}

pub fn Household.postings(self) -> List<Posting> {
  @parent.send(Server.board.upcoming(@id)).postings
}

// How each upcoming request stands, where a name is that of the friend who said yes.
pub fn Household.progress(self) -> List<Text> {
  @postings().map(posting => in_a_word(posting.progress))
}

fn in_a_word(progress: Progress) -> Text {
  match progress {
    :searching => "searching"
    :covered(helper) => helper.name
    :nobody_left => "nobody left"
    :canceled => "canceled"
  }
}

pub fn Household.cancel(self, number: Int) {
  posting = @postings().first_where(it => it.number == number) else panic("not on the board")
  @parent.send(Server.board.cancel(@id, Seen.of(posting)))
}

pub fn Household.undo(self, number: Int) { @parent.send(Server.board.undo_cancel(@id, number)) }

pub fn Household.look_again(self, number: Int) -> Progress {
  @parent.send(Server.board.look_again(@id, number))
}

// The numbers of the requests that are waiting on this friend.
pub fn Household.asked(self, friend: TestClient) -> List<Int> {
  friend.send(Server.helping.overview(@id)).asks.map(ask => ask.number)
}

pub fn Household.accept(self, friend: TestClient, number: Int, note: Str = "") {
  friend.send(Server.helping.accept(@id, number, note))
}

pub fn Household.pass(self, friend: TestClient, number: Int) {
  friend.send(Server.helping.pass(@id, number))
}

pub fn Household.back_out(self, friend: TestClient, number: Int) {
  friend.send(Server.helping.back_out(@id, number))
}

// ## Repeats

// Every Tuesday at 3:05 pm, from March 2.
pub fn pickups(last_day: time.Date = march(30)) -> Repeat {
  Repeat { request: pickup(march(2)), pace: :every_week, weekdays: [:tuesday], last_day }
}

// The same for the lawn.
pub fn weekly_mowing() -> Repeat { Repeat { ..pickups(), request: mowing(march(2)) } }

pub fn Household.post_repeat(self, repeat: Repeat) -> Int {
  @parent.send(
    Server.repeats.post(@id, repeat.request, repeat.pace, repeat.weekdays, repeat.last_day)
  )
}

// How each of the repeat's remaining days stands, as in "3/2 Al".
pub fn Household.days(self, number: Int = 1) -> List<Text> {
  @parent.send(Server.repeats.calendar(@id, number)).days.map(day => {
    stage = match day.stage {
      :planned => "planned"
      :skipped(_) => "skipped"
      :started(progress) => in_a_word(progress)
    }

    "{day.date.month}/{day.date.day} {stage}"
  })
}

pub fn Household.skip(self, date: time.Date, number: Int = 1) {
  @parent.send(Server.repeats.skip(@id, number, date))
}

pub fn Household.put_back(self, date: time.Date, number: Int = 1) {
  @parent.send(Server.repeats.put_back(@id, number, date))
}

pub fn Household.stakes(self, number: Int = 1) -> Seen<repeats.Stakes> {
  Seen.of(@parent.send(Server.repeats.calendar(@id, number)).stakes)
}

pub fn Household.move_last_day(self, date: time.Date, number: Int = 1) {
  shown = @postings().map(it => it.request.day)
  @parent.send(Server.repeats.move_last_day(@id, @stakes(number), date, shown))
}

pub fn Household.stop(self, number: Int = 1) {
  @parent.send(Server.repeats.stop(@id, @stakes(number)))
}

pub fn Household.pass_on_all(self, friend: TestClient, number: Int) {
  friend.send(Server.helping.pass_on_all(@id, number))
}

// ## A carpool in Chicago

// That time of a day in March in Chicago, where the clocks go forward early on March 14.
pub fn in_chicago(day: Int, into_day: Duration) -> Moment {
  march(day).start_of_day() + into_day + if day < 14 { 6h } else { 5h }
}

pub fn skip_in_chicago(day: Int, into_day: Duration) {
  move_clock(in_chicago(day, into_day) - Clock.now())
  wait(5s)
}

pub data Carpool { home: Household, friends: List<(Text, TestClient)> }

// A family in Chicago at 10 am on March 1, whose friends offer pickups.
pub fn carpool(names: [Str] = ["Al", "Bo", "Cy", "Di"], limit: rows.MonthlyLimit = 4) -> Carpool {
  home = household(zone: "America/Chicago")
  offer = Offer { kinds: [:pickup], monthly_limit: limit }
  friends = names.map(name => (Text(name), home.friend(name, offer)))
  skip_in_chicago(1, 10h)
  Carpool { home, friends }
}

pub fn Carpool.friend(self, name: Str) -> TestClient {
  @friends.first_where(it => it.0 == name)?.1 else panic("not in the carpool")
}

// Al says yes to the pickup on March 5, which is request 1, and the mail about that goes out.
pub fn Carpool.get_als_yes(self) {
  number = @home.post(pickup(march(5)))
  wait(5s)
  @home.accept(@friend("Al"), number, "I have a car seat")
  wait(5s)
}

// Each request that's waiting on someone, as in "Al 3/2".
pub fn Carpool.turns(self) -> List<Text> {
  @friends.flat_map(((name, friend)) => {
    asks = friend.send(Server.helping.overview(@home.id)).asks
    asks.map(it => "{name} {it.request.day.month}/{it.request.day.day}")
  })
}

// Everyone says yes to what's waiting on them, and this returns what that was.
pub fn Carpool.say_yes(self) -> List<Text> {
  turns = @turns()
  for (_, friend) in @friends {
    for number in @home.asked(friend) { @home.accept(friend, number) }
  }

  turns
}

// The same, just after 9 am on that day of March.
pub fn Carpool.say_yes_on(self, day: Int) -> List<Text> {
  skip_in_chicago(day, 9h)
  @say_yes()
}

// ## Mail

// The subjects of the emails about a pickup.
pub const can_you_help: Text = "Can you help The Riveras? Pick up Sofia"
pub const no_longer_needed: Text = "No longer needed: Pick up Sofia"
pub const back_on: Text = "It's back on: Pick up Sofia"
pub const change_of_plan: Text = "A change of plan: Pick up Sofia"
pub const nobody_left: Text = "Nobody is left to ask: Pick up Sofia"

// A point after which only new mail arrives.
pub fn quiet_moment() -> Checkpoint {
  wait(5s)
  checkpoint()
}

pub fn mail_subjects(name: Str, since: Checkpoint) -> List<Text> {
  wait(5s)
  since.outgoing_calls("MAIL {name}@example.com").map(it => it.header("subject"))
}

// This heads both the email and the resting friend's screen.
pub const rest_heading = "We've stopped asking you for now"

pub fn mail_about_rest(since: Checkpoint) -> List<OutgoingCall> {
  since.outgoing_calls("MAIL").filter(it => it.header("subject") == rest_heading)
}

// two_worlds can't make up a mailed code, so a scene has an outsider do this. `name` is lowercase.
pub fn reset_password(person: TestClient, name: Str) {
  since = checkpoint()
  person.send(Server.reset.send_link("{name}@example.com"))
  person.send(Server.reset.set_password(mailed_code(name, since), "another-password"))
}
