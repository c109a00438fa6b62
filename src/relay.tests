// A mail relay that a scene can take down, slow down, or have refuse someone's mail. Stet's own
// fake can't tell one recipient or one connection from the next.
import net
import streams
import tasks
import server/scenarios { start, wait }
import ./account { joined }
import ./helpers { Carpool, carpool }
import ./main { play_beside }
import ./rows

// The relay takes an email at the moment that it confirms it.
pub type Stage = greeting | addressing | confirming

pub data Email { to: Text = "", subject: Text = "", text: Text = "" }

pub shared port Relay = FakeRelay {
  set_down,
  delay_next,
  refuse,
  stop_refusing,
  is_down,
  delay_at,
  refusal,
  keep,
  taken,
}

pub data FakeRelay {
  down: Bool = false,
  delay: (Stage, Duration)? = none,
  refusals: Map<(Text, Stage), Text> = Map(),
  emails: List<Email> = [],
}

fn FakeRelay.set_down(edit self, down: Bool) { @down = down }
fn FakeRelay.is_down(self) -> Bool { @down }

// Holds up the next connection to reach that stage, and no other.
fn FakeRelay.delay_next(edit self, stage: Stage, time: Duration) { @delay = (stage, time) }

fn FakeRelay.delay_at(edit self, stage: Stage) -> Duration {
  if @delay?.0 == stage { @delay.take()?.1 else 0s } else { 0s }
}

fn FakeRelay.refuse(edit self, name: Text, stage: Stage, reply: Text) {
  @refusals[(name, stage)] = reply
}

fn FakeRelay.stop_refusing(edit self) { @refusals.clear() }
fn FakeRelay.refusal(self, name: Text, stage: Stage) -> Text? { @refusals.get((name, stage)) }
fn FakeRelay.keep(edit self, email: Email) { @emails.push(email) }

// The emails that it has taken for this person, in order.
fn FakeRelay.taken(self, name: Text) -> List<Email> { @emails.filter(it => it.to == name) }

pub fn subjects_taken(name: Str) -> List<Text> { Relay.taken(name).map(it => it.subject) }

// Sets up a carpool, and an account for Ed, who isn't in it. Their codes to join come by the usual
// fake, and all later mail comes here.
pub fn play_with_relay(
  names: [Str] = ["Al", "Bo", "Cy", "Di"],
  limit: rows.MonthlyLimit = 4,
  scene: fn(Carpool),
) {
  play_beside(serve, () => {
    pool = carpool(names, limit: limit)
    _ = joined("Ed")
    start(["SMTP=127.0.0.1:2525"])
    scene(pool)
  })
}

fn serve() {
  listener = net.listen("127.0.0.1", 2525) catch _ { panic("nothing else has that port") }

  // The server may hang up at any point.
  tasks.workers(() => listener.next_client(), client => converse(client) catch _ {})
}

fn converse(client: net.Conn) {
  if Relay.is_down() { return }
  client.add("{reply_at(:greeting, "") else "220 ready"}\r\n")
  var lines = streams.LineReader(1_000), to = ""
  while client.next_line(edit lines) {
    command = Text(lines.line().utf8_lossy())
    var refusal: Text? = none
    if command.strip_prefix("RCPT TO:<") is some(address) {
      to = address.cut('@').0
      refusal = reply_at(:addressing, to)
    } else if command == "DATA" {
      client.add("354 go on\r\n")
      email = read_email(client, edit lines, to) else return
      refusal = reply_at(:confirming, to)
      if refusal is none { Relay.keep(email) }
    }

    client.add("{refusal else "250 ok"}\r\n")
  }
}

// Waits out any delay, and returns any refusal.
fn reply_at(stage: Stage, to: Str) -> Text? {
  _ = tasks.sleep(Relay.delay_at(stage))
  Relay.refusal(to, stage)
}

// Returns none if the server hangs up before the line that completes the email.
fn read_email(client: net.Conn, edit lines: streams.LineReader, to: Str) -> Email? {
  var email = Email { to }
  while client.next_line(edit lines) {
    line = lines.line().utf8_lossy()
    if line == "." { return email }
    if line.strip_prefix("Subject: ") is some(subject) { email.subject = subject }
    email.text += line.strip_suffix("=") else "{line}\n"
  }

  none
}
