// A request, as both the family and a friend see it.
import icons { Icon }
import locale
import time
import ../../src/board { Request }
import ./kind_icon { KindIcon }

pub view RequestCard(
  request: Request,
  repeats: Bool,
  today: time.Date,
  children: view(),
  ...article,
) {
  <article class="card stack request" ...>
    <div class="summary">
      <KindIcon kind={request.kind}/>
      <div>
        <h3>{request.title}</h3>
        <p class="muted when">{when_text(request, today)}</p>
        if repeats {
          <span class="badge repeats"><Icon name={icons.repeat}/>"Repeats"</span>
        }
      </div>
    </div>
    if not request.details.is_blank() { <p class="written">{request.details}</p> }
    children()
  </article>
}

fn when_text(request: Request, today: time.Date) -> Text {
  day = match time.days_between(today, request.day) {
    0 => "Today"
    1 => "Tomorrow"
    else => locale.date(request.day, :weekday)
  }

  of_day = if request.time is some(given) { locale.time(given) } else { "any time" }
  "{day}, {locale.date(request.day, :month_and_day)} · {of_day}"
}
