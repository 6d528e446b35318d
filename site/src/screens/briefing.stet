// The first screen, which explains the job and asks for a launch date.
import ../drawings/telescope { Brochure }
import ../rules/budget { LaunchWeek, cost_of_a_booked_week, cost_of_a_delay, reserve_after_booking }
import ../rules/fault { last_polishing_week, last_week }
import ../save
import ../session
import ../words/terms { friday_of, money }

pub view Briefing() {
  <main class="briefing">
    <div class="pitch">
      if save.is_unreadable {
        <p class="alert warning" role="status">
          "Your saved game couldn't be read, so this is a fresh start."
        </p>
      }
      <p class="eyebrow">"You are the director of a space telescope"</p>
      <h1>"All Mirrors Reported " <em>"Ready"</em></h1>
      <p class="lead">
        "Eighteen teams are polishing eighteen mirrors. Their news reaches you through three layers of management, and it improves at every one."
      </p>
      <Duties/>
      <Booking/>
      if save.best_score > 0 {
        <p class="muted">"Your best telescope found {save.best_score.with_commas()} galaxies."</p>
      }
    </div>
    <Brochure/>
  </main>
}

pub view Duties() {
  <ol class="duties">
    <li><b>"Read the memos."</b> " Some of the good news is worded a little oddly."</li>
    <li><b>"Visit one workshop a week."</b> " What you see there is always true."</li>
    <li><b>"Praise, forgive or blame."</b> " Managers remember, and hide more or less."</li>
    <li><b>"Repair what you find."</b> " A fault costs more each week, and then it's in space."</li>
    <li>
      <b>"Testify in weeks 3, 6 and 9."</b>
      " At a hearing, the committee pays for good news and cuts for bad. A cover-up costs you after the launch."
    </li>
  </ol>
}

view Booking() {
  var week: LaunchWeek = 11

  <form class="booking" on.submit={session.start(@week)}>
    <label for="launch-week">"Choose your launch date"</label>
    <p class="terms">
      <output>"{friday_of(@week)}, week {@week}"</output>
      <output>"{money(reserve_after_booking(@week))} in reserve"</output>
    </p>
    <input
      id="launch-week"
      type="range"
      min={last_polishing_week}
      max={last_week}
      value={edit @week}
    />
    <small>
      "Each week costs {money(cost_of_a_booked_week)} now, or {money(cost_of_a_delay)} if you add it later. New faults can appear until week {last_polishing_week}. The reserve pays for repairs, and what's left buys time to find galaxies."
    </small>
    <button class="primary">"Book the rocket"</button>
  </form>
}
