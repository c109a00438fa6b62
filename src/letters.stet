// The words of each email. None has a home's address or a request's details, since mail is kept
// long after someone has left a circle.
import json { Json }
import zone
import ./rows { Circle, Need, Note, Request, Standing }

pub type CircleNews = asked_to_join | let_in | resting

pub type NeedNews =
  | your_turn
  | said_yes
  | nobody_left
  | fell_through      // The friend backed out, left or was removed, or Undo didn't bring them back.
  | no_longer_needed  // The friend shouldn't come, though the request itself may still be wanted.
  | back_on
  | reminder
  | thanked

// These are the names that earlier releases saved.
pub NeedNews is Json {
  fell_through as "backed_out"
  no_longer_needed as "canceled"
}

// The screen that a letter links to.
pub type Screen = board | roster | helping | offer

pub data Letter { subject: Text, text: Text, screen: Screen }

fn Letter.new(screen: Screen, subject: Str, text: Str) -> Letter {
  Letter { subject, text, screen }
}

pub fn about_circle(news: CircleNews, circle: Circle, reader: Standing) -> Letter? {
  welcome = "You've joined {circle.name}"
  match (news, reader) {
    (:asked_to_join, :family) =>
      Letter(:roster, "Someone has asked to join your circle", "See who it is, and let them in.")
    (:let_in, :friend) => Letter(:offer, welcome, "Say what you can help with, and how often.")
    (:let_in, :family) => Letter(:board, welcome, "You can now see the board, and ask for help.")
    (:resting, :friend) => Letter(
      :helping,
      "We've stopped asking you for now",
      "Thank you for offering to help {circle.name}. A few requests went by without an answer, and that's fine. We've stopped asking you for now, and the family hasn't been told. Anything that you've said yes to still stands.\n\nWhenever you're ready, open this page and press “Start asking me again”.",
    )
    else => none
  }
}

pub fn about_need(news: NeedNews, circle: Circle, need: Need, helper: Str) -> Letter {
  (family, title, what) = (circle.name, need.request.title, describe(need.request))
  match news {
    :your_turn => Letter(
      :helping,
      "Can you help {family}? {title}",
      "It's your turn to be asked:\n\n{what}\n\nPlease answer soon. If you pass, the family won't be told.",
    )
    :said_yes => Letter(:board, "{helper} said yes: {title}", "This is covered:\n\n{what}")
    :nobody_left => Letter(
      :board,
      "Nobody is left to ask: {title}",
      "We couldn't find anyone for this:\n\n{what}\n\nAnother day might suit someone.",
    )
    :fell_through if need.has_lost_yes =>
      Letter(:board, "A change of plan: {title}", "The earlier yes no longer stands:\n\n{what}")
    :fell_through => Letter(
      :board,
      "A change of plan: {title}",
      "The friend who said yes can no longer make it:\n\n{what}",
    )
    // They've been removed, or an Undo has gone on without them.
    :no_longer_needed if need.status is not :canceled(_) => Letter(
      :helping,
      "No longer needed: {title}",
      "Thank you for saying yes to {family}. You're no longer down for this:\n\n{what}",
    )
    :no_longer_needed => Letter(
      :helping,
      "No longer needed: {title}",
      "Thank you for saying yes to {family}. This has been canceled:\n\n{what}",
    )
    :back_on => Letter(
      :helping,
      "It's back on: {title}",
      "This was canceled, but {family} would like your help after all, so your yes stands:\n\n{what}\n\nIf you can no longer make it, you can back out on this page.",
    )
    :reminder => Letter(:helping, "A reminder: {title}", "You said yes to {family}:\n\n{what}")
    :thanked =>
      Letter(:helping, "A thank-you from {family}", "{need.promise()?.thanks else ""}\n\n{what}")
  }
}

pub proof fn details_are_left_out(
  news: NeedNews,
  circle: Circle,
  need: Need,
  helper: Str,
  details: Note,
) {
  claim about_need(news, circle, need, helper) == about_need(
    news,
    circle,
    Need { ..need, request: Request { ..need.request, details } },
    helper,
  )
}

fn describe(request: Request) -> Text {
  day = zone.format("%A, %B %-d", request.day.start_of_day())
  of_day = request.time.map(given => zone.format(" at %-I:%M %p", request.day.at(given)))
  "{request.title}\n{day}{of_day else ""}"
}
