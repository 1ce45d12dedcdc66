// The grower's summer, with a card for each variety to count and share out.
import calls
import icons { Icon }
import widgets/menus
import ../../share/bed { grown }
import ../../src/digging { Plot, Tally }
import ./layout { Shell }
import ./portrait { Portrait }
import ./sharing_out { SharingOut, sendable }

const first_digging_month = 6

view DiggingScreen() at "/digging" in Shell {
  live season = await Server.digging.season()
  live harvests = @season.plots.filter_map(plot => plot.tally.harvest)

  <title>"Digging"</title>
  <hgroup>
    <h1>"Summer {@season.today.year}"</h1>
    <p>"Dig a variety, enter its real count, and confirm what you can send."</p>
  </hgroup>
  if @season.plots.is_empty() {
    <div class="empty">
      <p>"There's nothing to dig yet."</p>
      <a class="button" href="/tulips/new">"List a variety"</a>
    </div>
    return
  }
  <dl class="stats season">
    <div><dt>"Varieties counted"</dt><dd>"{@harvests.size} of {@season.plots.size}"</dd></div>
    <div><dt>"Orders waiting"</dt><dd>"{@season.plots.sum(plot => plot.line.size)}"</dd></div>
    <div>
      <dt>"Ready to confirm"</dt><dd>"{@season.plots.sum(plot => sendable(plot).size)}"</dd>
    </div>
    <div><dt>"Bulbs handed over"</dt><dd>"{@harvests.sum(harvest => Int(harvest.sent))}"</dd></div>
  </dl>
  if @season.today.month < first_digging_month {
    <p class="alert">
      "It's early for digging. A count that you enter now stands for this summer's."
    </p>
  }
  <ul class="plots">
    for plot in @season.plots key plot.tally.variety_id { <PlotCard plot={plot}/> }
  </ul>
}

view PlotCard(plot: Plot) {
  live tally = plot.tally
  live is_due = not @tally.bed.is_lifted and @tally.bed.summer == @tally.year
  var is_counting = false

  <li class="card">
    <div class="heading">
      <div class="plate"><Portrait profile={plot.profile}/></div>
      <hgroup>
        <h2><a href="/tulips/{@tally.variety_id}">{plot.profile.name}</a></h2>
        <Figures tally={@tally}/>
      </hgroup>
      if @is_due {
        <span class="badge">"To dig"</span>
      } else {
        <PlotMenu plot={plot} on.count={@is_counting = true}/>
      }
    </div>
    if @is_due or @is_counting {
      <CountForm plot={plot} can_close={not @is_due} on.close={@is_counting = false}/>
    } else if @tally.bed.is_lifted {
      <SharingOut plot={plot}/>
    } else {
      <p class="status success">"In the ground until summer {@tally.bed.summer}"</p>
    }
  </li>
}

view Figures(tally: Tally) {
  live bed = tally.bed

  <p class="figures">
    if tally.harvest is some(harvest) {
      <span>"{harvest.counted} counted,"</span>" "<span>"{harvest.sent} handed over,"</span>
    } else {
      <span>"{@bed.bulbs} planted,"</span>" "
      <span>"{grown(@bed.bulbs, @bed.growth)} expected,"</span>
    }
    " "<span>"{@bed.keep} to keep"</span>
  </p>
}

view PlotMenu(plot: Plot, on.count) {
  live decision = calls.deciding_on(plot.tally)

  <menus.Menu class="ghost icon" aria-label="More for {plot.profile.name}">
    view label() { <Icon name={icons.ellipsis}/> }
    <menus.MenuItem on.click={on.count()}>
      if plot.tally.harvest is none { "Enter this year's count" } else { "Correct the count" }
    </menus.MenuItem>
    if plot.tally.harvest?.sent == 0 {
      <menus.MenuItem on.click={await Server.digging.undo_count(@decision.seen)}>
        "Undo the count"
      </menus.MenuItem>
    }
  </menus.Menu>
}

view CountForm(plot: Plot, can_close: Bool, on.close) {
  live decision = calls.deciding_on(plot.tally)
  live name = plot.profile.name

  <form
    class="row"
    on.submit={
      await Server.digging.count(@decision.seen, form)
      on.close()
    }
  >
    <div>
      <input
        aria-label="Bulbs dug of {@name}"
        placeholder="Bulbs dug"
        name="counted"
        inputmode="numeric"
        autocomplete="off"
        required
      />
    </div>
    <button aria-label="Save count of {@name}">"Save count"</button>
    if can_close {
      <button type="button" class="ghost" on.click={on.close()}>"Cancel"</button>
    }
  </form>
  if plot.tally.harvest is some(harvest) and harvest.sent > 0 {
    <small class="muted">"Include the {harvest.sent} that you've handed over."</small>
  }
}
