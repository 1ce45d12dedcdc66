// One variety, with its forecast and its line.
import icons { Icon }
import ../../share/bed { Bed, grown }
import ../../src/account
import ../../src/catalog { Overview }
import ./forecast_chart { ForecastChart }
import ./harvest_table { Harvests }
import ./layout { Shell }
import ./line_table { LineTable }
import ./order_form { OrderForm }
import ./places { wishes }
import ./portrait { Portrait }
import ./words

view VarietyScreen(id: Text) at "/tulips/{id}" in Shell {
  live variety = await Server.catalog.overview(id)
  live is_grower = await Server.account.is_grower()
  live profile = @variety.profile

  <title>{@profile.name}</title>
  <div class="beside-plate">
    <div class="plate"><Portrait profile={@profile}/></div>
    <div class="stack">
      <div class="row">
        <hgroup><h1>{@profile.name}</h1><p>{words.lineage(@profile)}</p></hgroup>
        if @is_grower {
          <a class="button end" href="/tulips/{id}/edit"><Icon name={icons.pencil}/>"Edit"</a>
        }
      </div>
      if not @profile.story.is_blank() { <p class="story">{@profile.story}</p> }
      <BedFigures bed={@variety.bed}/>
      if not @variety.is_open {
        <p class="alert">"Closed to new orders"</p>
      } else if not @is_grower {
        <OrderForm variety_id={id} variety={@variety}/>
      }
    </div>
  </div>
  <div class="columns">
    <Forecast variety={@variety}/>
    <section>
      <hgroup>
        <h2>"The line"</h2>
        <p>
          "Each order is sent whole, and only after every order ahead of it that isn't sitting out."
        </p>
      </hgroup>
      <LineTable line={@variety.line} is_grower={@is_grower}/>
    </section>
  </div>
  if not @variety.harvests.is_empty() { <Harvests harvests={@variety.harvests}/> }
}

view BedFigures(bed: Bed) {
  <dl class="stats">
    <div>
      <dt>
        if bed.is_lifted { "In the shed" } else { "In the ground" }
      </dt>
      <dd>"{bed.bulbs}"</dd>
    </div>
    <div><dt>"To keep"</dt><dd>"{bed.keep}"</dd></div>
    <div><dt>"Each year"</dt><dd>"×{bed.growth}"</dd></div>
  </dl>
}

view Forecast(variety: Overview) {
  <section>
    <hgroup>
      <h2>"Summer by summer"</h2>
      <p>"An estimate, rounded down every year. Each real count corrects it."</p>
    </hgroup>
    <ForecastChart
      bed={variety.bed}
      line={wishes(variety.line)}
      own_years={variety.line.filter(place => place.is_own).filter_map(place => place.likely_year)}
    />
    if grown(variety.bed.bulbs, variety.bed.growth) <= variety.bed.bulbs {
      <p class="alert">
        "At this pace the bed doesn't gain a whole bulb in a year. It will take a good summer to get it going."
      </p>
    }
  </section>
}
