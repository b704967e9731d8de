// The journal in words: all of it on its own tab, and yesterday's in a line under the forecast.
import icons { Icon }
import ../game
import ../rules/calendar { Day }
import ../rules/journal { Entry }
import ../rules/tax_return { ReturnId }
import ./bookings { Starts }
import ./dates { LongDate, ShortDate }
import ./words

fn entries_on(day: Int) -> List<Entry> { game.current.journal.filter(entry => entry.day == day) }

fn client(id: ReturnId) -> Text { game.firm.caseload.returns[id].client }

fn clients(ids: [ReturnId]) -> Text { words.list(ids.map(id => client(id))) }

view Sentence(entry: Entry) {
  who = if entry.is_by_plan { "The plan" } else { "You" }

  match entry.event {
    :arrived(id, paper) => "{client(id)} sent their {paper.label.lower_ascii()}."
    :corrected(id, paper, reopened) => {
      outcome = if reopened.is_empty() {
        "but no review had to be redone"
      } else {
        "which reopened {clients(reopened)}"
      }

      "{client(id)} corrected their {paper.label.lower_ascii()}, {outcome}."
    }
    :filed(id) => "Filed the return for {client(id)}."
    :reminded(id) => "{who} reminded {client(id)}."
    :hired(help) => "{who} hired the {help.title.lower_ascii()}."
    :extended(ids) => "You put {clients(ids)} on extension."
    :rushed(id) => "You rushed {client(id)}."
    :stopped_rushing(id) => "You stopped rushing {client(id)}."
    :replanned(:chase_daily(is_on)) => "You turned {if is_on { "on" } else { "off" }} Chase daily."
    :replanned(:book(help, start)) => <span>
      "You booked the {help.title.lower_ascii()} from " <ShortDate day={start}/> "."
    </span>
    :replanned(:cancel(help)) => "You cancelled the {help.title.lower_ascii()}'s booking."
    :replanned(:rebook(bookings)) => <span>
      "You changed your bookings to "
      if bookings.hires().is_empty() { "no more help" }
      <Starts bookings={bookings} setting={:sentence}/>
      "."
    </span>
  }
}

pub view Diary() {
  for day in reverse 0..=game.firm.today {
    entries = entries_on(day)
    if not entries.is_empty() {
      <section class="day">
        <h3><LongDate day={day}/></h3>
        <ul>
          for at, happened in entries key at { <Line happened={happened}/> }
        </ul>
      </section>
    }
  }
}

view Line(happened: Entry) {
  match happened.event {
    :arrived(_, _) => <li class="arrived">
      <Icon name={icons.mail}/> <Sentence entry={happened}/>
    </li>
    :corrected(_, _, _) => <li class="corrected">
      <Icon name={icons.rotate_ccw}/> <Sentence entry={happened}/>
    </li>
    :filed(_) => <li class="filed"><Icon name={icons.check}/> <Sentence entry={happened}/></li>
    else => <li class="decided"><Icon name={icons.user}/> <Sentence entry={happened}/></li>
  }
}

pub view Yesterday(day: Day) {
  live entries = entries_on(day)
  live arrived = @entries.count(it => it.event is :arrived(_, _))
  live filed = @entries.count(it => it.event is :filed(_))

  <p class="yesterday">
    <b>"On {calendar.weekday(day)}"</b>
    " the mail brought {words.counted(@arrived, "new document")}, and the firm filed {words.returns(@filed)}."
    for at, happened in @entries key at {
      if happened.event is :corrected(_, _, reopened) and not reopened.is_empty() {
        " " <span class="corrected"><Sentence entry={happened}/></span>
      }
    }
  </p>
}
