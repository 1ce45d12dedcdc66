// A bar for each summer, with the bulbs that go back in the ground and those that go out.
import ../../share/bed { Bed }
import ../../share/forecast { Summer, Wish }

const fewest_summers = 4

// `own_years` are marked as the reader's.
pub view ForecastChart(bed: Bed, line: List<Wish>, own_years: List<Int> = []) {
  live summers = worth_showing(forecast.project(bed, line))
  live tallest = max(1, max(bed.keep, @summers.map(summer => summer.dug).max() else 0))

  <figure>
    <div class="scroller" tabindex="0" role="group" aria-label="Forecast">
      <ol class="summers">
        for summer in @summers key summer.year {
          <li class.own={own_years.has(summer.year)}>
            <span class="sr-only">
              "{summer.year}: {summer.dug} dug, {summer.sent()} sent, {summer.replanted} replanted"
            </span>
            <Bar summer={summer} keep={bed.keep} tallest={@tallest}/>
            <span class="label" aria-hidden="true">"{summer.year}"</span>
            if own_years.has(summer.year) { <span class="badge primary">"Yours"</span> }
          </li>
        }
      </ol>
    </div>
    <figcaption class="row">
      <span><i class="swatch replanted"></i>"Replanted"</span>
      <span><i class="swatch sent"></i>"Sent to collectors"</span>
      <span><i class="swatch dashed"></i>"Number to keep: {bed.keep}"</span>
    </figcaption>
  </figure>
}

// After its last order a bed just keeps multiplying, which would dwarf the summers that matter.
fn worth_showing(summers: [Summer]) -> List<Summer> {
  last_busy = summers.find_last_where(summer => summer.sent() > 0) else 0
  summers[..max(last_busy + 1, fewest_summers)]
}

view Bar(summer: Summer, keep: Int, tallest: Int) {
  <div class="bar" aria-hidden="true">
    <span class="dug">"{summer.dug}"</span>
    if summer.sent() > 0 {
      <div class="sent" style.height="{percent(summer.sent(), tallest)}%">
        // A thinner slice has no room for its number.
        if percent(summer.sent(), tallest) >= 7.0 { "{summer.sent()}" }
      </div>
    }
    <div class="replanted" style.height="{percent(summer.replanted, tallest)}%"></div>
    <div class="keep dashed" style.bottom="{percent(keep, tallest)}%"></div>
  </div>
}

fn percent(count: Int, whole: Int) -> F64 { F64(count * 1000 / whole) / 10.0 }
