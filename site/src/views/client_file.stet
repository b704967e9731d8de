// All that the firm knows about one return, in a sheet at the side of the window.
import icons { Icon }
import widgets/dialog
import ../forecast/beliefs
import ../forecaster
import ../game
import ../rules/fees
import ../rules/habits { Habit }
import ../rules/status { Status }
import ../rules/tax_return { Document, ReturnId, TaxReturn }
import ../spotlight
import ./bars { Bars, Share }
import ./dates { ShortDate }
import ./extensions { ExtendButton }
import ./prospects { Prospects }
import ./reminders { RemindButton }
import ./rush { RushChoice, RushMark }
import ./tile { Tile }
import ./words

pub view ClientFile(id: ReturnId) {
  live item = game.firm.caseload.returns[id]
  live now = status.of(game.firm, id)

  <dialog.Sheet side={:right} class="file" aria-label={@item.client} on.close={spotlight.close()}>
    <div class="pages" key={id}>
      <header>
        <div>
          <div class="name"><h2>{@item.client}</h2> <RushMark id={id}/></div>
          <p class="about">
            "{@item.kind.label} · {words.dollars(fees.fee(@item))} fee · "
            <b><Summary now={@now}/></b>
          </p>
        </div>
        <button class="icon ghost" aria-label="Close" autofocus on.click={spotlight.close()}>
          <Icon name={icons.x}/>
        </button>
      </header>
      if not game.firm.is_closed() and not @item.is_extended() {
        if forecaster.latest is some(outlook) {
          <Prospects made={outlook.forecast} id={id} is_filed={@item.is_filed()}/>
        }
      }
      if @now.timing == :due {
        <Choices id={id}/>
        <RushChoice id={id}/>
      }
      <Papers item={@item}/>
      <Related title="Waits for" ids={@item.needs}/>
      <Related title="Needed by" ids={game.firm.caseload.dependents(id)}/>
      <Habits id={id}/>
    </div>
  </dialog.Sheet>
}

view Summary(now: Status) {
  match now.timing {
    :filed(day) => {
      "Filed " <ShortDate day={day}/>
    }
    :late => "Missed the deadline"
    _ if now.is_reopened => "{now.stage.label}, after a correction"
    else => "{now.stage.label}"
  }
}

view Choices(id: ReturnId) {
  live why_not = if game.firm.caseload.returns[id].has_documents() {
    "They owe no documents."
  } else if game.firm.is_reminded(id, game.firm.today) {
    "Their last reminder is still fresh."
  } else if game.firm.reminders_left() == 0 {
    "Today's reminders are used up."
  } else {
    ""
  }

  <div class="choices">
    <RemindButton id={id}/>
    if game.firm.can_extend(id) { <ExtendButton id={id}/> }
    <small>{@why_not}</small>
  </div>
}

view History(document: Document) {
  if document.received_on is some(day) { "Came " <ShortDate day={day}/> } else { "Missing" }
  if document.corrected_on is some(day) { ", corrected " <ShortDate day={day}/> }
}

view Papers(item: TaxReturn) {
  <section>
    <h3>"Documents and work"</h3>
    <dl>
      for at, document in item.documents key at {
        <dt>{document.paper.label}</dt>
        <dd class.missing={document.received_on is none}><History document={document}/></dd>
      }
      <dt class="work">"Preparation"</dt>
      <dd class="work">"{item.prepared} of {item.prep_hours} h done"</dd>
      <dt>"Review"</dt>
      <dd>"{item.reviewed} of {item.review_hours} h done"</dd>
    </dl>
  </section>
}

view Related(title: Str, ids: [ReturnId]) {
  if not ids.is_empty() {
    <section aria-label={title}>
      <h3>{title}</h3>
      <div class="tiles">
        for id in ids { <Tile id={id}/> }
      </div>
    </section>
  }
}

view Habits(id: ReturnId) {
  live odds = beliefs.habit_odds(game.firm, id)

  <section>
    <h3>"What kind of client is this?"</h3>
    if game.current.true_habits() is some(habits) {
      <p class="truth">"They were really " <b>{habits[id].label.lower_ascii()}</b> " this year."</p>
    }
    <p class="guess">
      "{game.firm.caseload.returns[id].last_year.label} last year. These odds come from that, and from what they've sent so far."
    </p>
    <Bars
      label="Odds of each habit"
      shares={Habit.all.map(it => Share { label: it.label, share: @odds[Int(it)] })}
    />
  </section>
}
