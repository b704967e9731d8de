// The welcome on the opening day, and the page that explains the console.
import widgets/dialog
import widgets/shortcuts
import ../autoplay
import ../rules/calendar { deadline, last_extension_day }
import ../rules/fees
import ../rules/office { reminder_days, reminders_a_day }
import ../rules/staff
import ./dates { ShortDate }
import ./keyboard

pub var is_open = false

pub fn open() {
  autoplay.pause()
  @is_open = true
}

pub view Welcome() {
  <p class="welcome">
    <b>"You run a small tax firm, and its clients are behind."</b>
    " Chase them, hire help or extend a return, and watch the forecast move. Then end the day. "
    <button class="link" on.click={open()}>"How it works"</button>
  </p>
}

pub view Guide() {
  <dialog.Dialog class="guide" aria-label="How it works" on.close={@is_open = false}>
    <h2 tabindex="-1" autofocus>"How it works"</h2>
    <div class="topics">
      <section>
        <h3>"The work"</h3>
        <p>
          "A return is prepared once all its documents are in. Then it needs the one reviewer, who has "
          "{staff.own_review_hours} hours a day and can't start until the businesses that it waits for are filed. "
          "A corrected document sends its return back for review, and every return below it too."
        </p>
      </section>
      <section>
        <h3>"Your choices"</h3>
        <p>
          "You have {reminders_a_day} reminders a day, and each hurries a client for {reminder_days} days. "
          "Help is paid until the deadline on " <ShortDate day={deadline}/> ". "
          "Until " <ShortDate day={last_extension_day}/> " you can extend a return, which keeps "
          "{fees.percent_kept_on_extension}% of its fee. A late return earns nothing. "
          "If a correction reopens a filed return in the mail of "
          <ShortDate day={last_extension_day}/>
          " or later, you can still extend it while it's open, "
          "through " <ShortDate day={deadline}/> ", along with the returns that wait for it."
        </p>
      </section>
      <section>
        <h3>"Rushing a return"</h3>
        <p>
          "Press Rush in an open return's file, and from that day it goes first with the preparers and the reviewer, "
          "along with any businesses that it waits for. It still needs its documents. "
          "A rush is free, work that's set aside keeps its hours, and the forecast counts it."
        </p>
      </section>
      <section>
        <h3>"One rush at a time"</h3>
        <p>
          "Rushing another return moves the rush, and Stop rushing drops it. "
          "It also ends when its return is filed or extended, and doesn't come back if a correction reopens that return."
        </p>
      </section>
      <section>
        <h3>"Your plan"</h3>
        <p>
          "The plan acts as each day ends, by End day or by Play, and never extends a return. "
          "Chase daily uses the reminders that you've left, on the clients who hold up the most hours: "
          "their own return's work, and the reviews that wait for it. "
          "You can undo a change of plan that same day."
        </p>
      </section>
      <section>
        <h3>"Booking help"</h3>
        <p>
          "Book a helper's first day, and the plan hires them {staff.days_to_start} working days before it. "
          "Until then it's free to move or cancel. "
          "Compare help forecasts each helper, and both, from several dates, beside your own bookings, and marks what earns the most."
        </p>
      </section>
      <section>
        <h3>"The forecast"</h3>
        <p>
          "Each client has a habit that you can't see. The console guesses it from last year and from the mail so far, "
          "and plays out the rest of the season many times. A chance is the share of those futures in which the return is on time."
        </p>
      </section>
      <section>
        <h3>"Reading it"</h3>
        <p>
          "The forecast counts on your plan, and on nothing else that you might do later. "
          "So a reminder that the plan would send anyway shows no gain. "
          "Click any return to see what's holding it up."
        </p>
      </section>
    </div>
    <shortcuts.Sheet commands={keyboard.commands}/>
    <footer>
      <small>"The firm, its clients, the deadline and the rules are all invented."</small>
      <button class="primary" on.click={@is_open = false}>"Got it"</button>
    </footer>
  </dialog.Dialog>
}
