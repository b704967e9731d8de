// The journal in words: all of it on its own tab, and yesterday's in a line under the forecast.
import icons { Icon }
import ../game
import ../rules/calendar { Day }
import ../rules/journal { Event }
import ../rules/tax_return { ReturnId }
import ./dates { LongDate }
import ./words

fn events_on(day: Int) -> List<Event> {
  game.current.journal.filter(entry => entry.day == day).map(entry => entry.event)
}

fn client(id: ReturnId) -> Text { game.firm.caseload.returns[id].client }

fn clients(ids: [ReturnId]) -> Text { words.list(ids.map(id => client(id))) }

fn sentence(event: Event) -> Text {
  match event {
    :arrived(id, paper) => "{client(id)} sent their {paper.label.lower_ascii()}."
    :corrected(id, paper, reopened) => {
      outcome = if reopened.is_empty() {
        "but no review had to be redone"
      } else {
        "which reopened {clients(reopened)}"
      }

      "{client(id)} corrected their {paper.label.lower_ascii()}, {outcome}."
    }
    :filed(id) => "Filed the return for {client(id)}."
    :reminded(id) => "You reminded {client(id)}."
    :hired(help) => "You hired the {help.title.lower_ascii()}."
    :extended(ids) => "You put {clients(ids)} on extension."
  }
}

pub view Diary() {
  for day in reverse 0..=game.firm.today {
    events = events_on(day)
    if not events.is_empty() {
      <section class="day">
        <h3><LongDate day={day}/></h3>
        <ul>
          for at, happened in events key at { <Line happened={happened}/> }
        </ul>
      </section>
    }
  }
}

view Line(happened: Event) {
  match happened {
    :arrived(_, _) => <li class="arrived"><Icon name={icons.mail}/> {sentence(happened)}</li>
    :corrected(_, _, _) => <li class="corrected">
      <Icon name={icons.rotate_ccw}/> {sentence(happened)}
    </li>
    :filed(_) => <li class="filed"><Icon name={icons.check}/> {sentence(happened)}</li>
    else => <li class="decided"><Icon name={icons.user}/> {sentence(happened)}</li>
  }
}

pub view Yesterday(day: Day) {
  live events = events_on(day)
  live arrived = @events.count(it => it is :arrived(_, _))
  live filed = @events.count(it => it is :filed(_))

  <p class="yesterday">
    <b>"On {calendar.weekday(day)}"</b>
    " the mail brought {words.counted(@arrived, "new document")}, and the firm filed {words.returns(@filed)}."
    for at, happened in @events key at {
      if happened is :corrected(_, _, reopened) and not reopened.is_empty() {
        " " <span class="corrected">{sentence(happened)}</span>
      }
    }
  </p>
}
