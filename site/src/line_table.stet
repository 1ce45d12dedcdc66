// A variety's line, from the front to the back.
import locale
import extra/data_table
import ../../src/catalog { Place }
import ./decline_button { DeclineButton }
import ./offer_note { OfferNote }
import ./words

pub view LineTable(line: List<Place>, is_grower: Bool) {
  // The order is the whole point of a line, so it can't be sorted.
  live columns = [
    data_table.column("collector", "Collector", sortable: false),
    data_table.column("placed_on", "Ordered", sortable: false, cell_class: "wide-only"),
    data_table.column("ticket.quantity", "Bulbs", sortable: false),
    data_table.column("likely_year", "Likely year", sortable: false),
    data_table.actions_column("Actions"),
  ].filter(column => is_grower or not column.is_actions)
  live table = data_table.table(line, place => "{place.ticket.number}", @columns)

  <data_table.Table table={@table} label="The line" class="line" empty="Nobody is waiting.">
    view cell(place, field) {
      match field {
        "collector" => <Collector place={place}/>
        "placed_on" => "{locale.date(place.placed_on)}"
        "likely_year" => "{words.year(place.likely_year)}"
        "actions" => <DeclineButton ticket={place.ticket} what={describe(place)}/>
        else => "{place.ticket.quantity}"
      }
    }
  </data_table.Table>
  if @table.page_count > 1 { <data_table.Footer table={@table}/> }
}

fn describe(place: Place) -> Text {
  "{place.collector else "a collector"}'s order for {words.bulbs(place.ticket.quantity)}"
}

view Collector(place: Place) {
  <span class="muted number">"{place.place}. "</span>
  if place.is_own {
    <strong class="own-place">"You"</strong>
  } else if place.collector is some(name) {
    "{name}"
  } else {
    <span class="muted">"A collector"</span>
  }
  <OfferNote place={place}/>
}
