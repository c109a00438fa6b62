// A waiting notice outlasts a new release, and its topic is a key in `latest_notices`. If either
// were spelled differently, the email would be lost.
test "notices and their topics are saved as earlier releases saved them" {
  (news, saved, topic) = each<(NeedNews, Text, Text)>(
    (:your_turn, "your_turn", "7 your_turn"),
    (:said_yes, "said_yes", "7 said_yes"),
    (:nobody_left, "nobody_left", "7 nobody_left"),
    (:fell_through, "backed_out", "7 backed_out"),
    (:no_longer_needed, "canceled", "7 off or on"),
    (:back_on, "back_on", "7 off or on"),
    (:reminder, "reminder", "7 reminder"),
    (:thanked, "thanked", "7 thanked"),
  )
  notice = Notice { recipient_id: "al", circle_id: "c", subject: :need(7, news), serial: 2 }
  text =
    json.fill(`{"recipient_id":"al","circle_id":"c","subject":{"need":[7,?]},"serial":2}`, saved)
  expect json.encode(notice) == text and json.decode<Notice>(text) == notice
  expect notice.subject.topic() == topic
}
