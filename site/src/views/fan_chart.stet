// A chart of the returns filed so far, which fans out into the forecast's futures.
//
// The drawings' units are days across and returns up, and they're stretched to fit. Their labels
// are HTML, so that those keep their size.
import ../forecast/forecast { Forecast }
import ../forecast/spread
import ../forecaster
import ../game
import ../rules/calendar { days_a_week, deadline, season_length }
import ./dates { ShortDate }

const futures_drawn = 40
const returns_between_rules = 12

live total = game.firm.caseload.returns.size
live due = @total - game.firm.extended_count()

pub view FanChart() {
  <figure>
    <Caption/>
    <div class="plot">
      <Scales/>
      <svg
        viewBox="0 0 {season_length} {@total}"
        preserveAspectRatio="none"
        role="img"
        aria-label="Returns filed each day, so far and in the forecast"
      >
        if game.hindsight is some(hindsight) {
          <polyline class="left-alone" points={points(0, hindsight.filed_left_alone).join(" ")}/>
        } else if forecaster.latest is some(outlook) {
          <Fan made={outlook.forecast}/>
        }
        <polyline class="so-far" points={points(0, game.current.filed_by_morning).join(" ")}/>
      </svg>
    </div>
    <div class="endings">
      if not game.firm.is_closed() and forecaster.latest is some(outlook) {
        <Endings made={outlook.forecast}/>
      }
      <span class="date">"Deadline"</span>
    </div>
  </figure>
}

view Caption() {
  <figcaption>
    <strong>"Returns filed"</strong>
    if game.firm.is_closed() {
      <span class="graphic key so-far">"With you"</span>
      <span class="graphic key left-alone">"Left alone"</span>
    } else {
      <span class="graphic key so-far">"So far"</span>
      <span class="graphic key middle">"Median"</span>
      <span class="graphic key band">"8 in 10"</span>
      <select
        aria-label="Futures to run"
        value={forecaster.runs}
        on.change={forecaster.set_runs(value)}
      >
        for count in forecaster.run_choices {
          <option value="{count}">"{count.with_commas()} futures"</option>
        }
      </select>
    }
  </figcaption>
}

fn points(first_day: Int, counts: [Int]) -> List<Text> {
  List.filled_by(counts.size, at => "{first_day + at},{@total - counts[at]}")
}

view Scales() {
  for count in 0..@total by returns_between_rules {
    <div class="rule" style.bottom="{F64(count * 100) / F64(@total)}%"><span>"{count}"</span></div>
  }
  <div class="rule due" style.bottom="{F64(@due * 100) / F64(@total)}%">
    <b>"{@due} due by " <ShortDate day={deadline}/></b>
  </div>
  for day in 0..season_length by days_a_week {
    <span class="date" style.left="{F64(day * 100) / F64(season_length)}%">
      {calendar.short_date(day)}
    </span>
  }
}

view Fan(made: Forecast) {
  live spreads = spread.of_filed(made)
  live highs = points(made.today, @spreads.map(it => it.high))
  live lows = points(made.today, @spreads.map(it => it.low))

  <g class="forecasted">
    <polygon class="band" points={(@highs + @lows.reversed()).join(" ")}/>
    for at in 0..min(futures_drawn, made.endings.size) {
      <polyline
        class="future"
        points={points(made.today, made.endings[at].filed_by_morning).join(" ")}
      />
    }
    <polyline class="middle" points={points(made.today, @spreads.map(it => it.middle)).join(" ")}/>
  </g>
}

// A bar for each height at which futures reach the deadline, as long as they are many.
view Endings(made: Forecast) {
  live counts = spread.endings_by_filed(made)

  <svg
    class="forecasted"
    viewBox="0 0 {@counts.max() else 1} {@total}"
    preserveAspectRatio="none"
    role="img"
    aria-label="How many futures end with each number of returns filed"
  >
    for filed, count in @counts key filed {
      if count > 0 {
        <rect
          class.all-filed={filed == @due}
          y={F64(@total - filed) - 0.4}
          width={count}
          height="0.8"
        />
      }
    }
  </svg>
}
