// A variety's real counts, by which the grower can judge how much it usually multiplies.
import fields
import extra/data_table
import ../../src/variety { Harvest }

data Row { year: Text, planted: Int?, counted: Int, growth: Text, sent: Int }

Row is fields.Fields

fn Row.new(harvest: Harvest, yearly: [Harvest]) -> Row {
  Harvest { year, planted, counted, sent, .. } = harvest
  growth = ratio(yearly.filter(it => it.year == year)) else ""
  Row { year: "{year}", planted, counted, growth, sent }
}

// The counts that show one summer's growth. A bed is due in the summer after each count, and if
// that goes by without one, the next count has more than a year's.
fn of_one_summer(harvests: [Harvest]) -> List<Harvest> {
  harvests.filter(harvest => {
    previous = harvests.last_where(it => it.year < harvest.year)
    follows_gap = harvest.is_late_first or (previous is some(it) and it.year + 1 < harvest.year)
    (harvest.planted else 0) > 0 and not follows_gap
  })
}

// Like everything else here, this is rounded down.
fn ratio(harvests: [Harvest]) -> Text? {
  planted = harvests.sum(harvest => Int(harvest.planted else 0))
  if planted == 0 { return none }
  hundredths = harvests.sum(harvest => Int(harvest.counted)) * 100 / planted
  "×{hundredths / 100}.{(hundredths % 100).zero_pad(2)}"
}

pub view Harvests(harvests: List<Harvest>) {
  live columns = [
    data_table.column("year", "Summer"),
    data_table.column("planted", "Planted"),
    data_table.column("counted", "Dug"),
    data_table.column("growth", "Multiplied", sortable: false, numeric: true),
    data_table.column("sent", "Handed over"),
  ]
  live yearly = of_one_summer(harvests)
  live rows = harvests.map(harvest => Row(harvest, @yearly))
  live table = data_table.table(@rows, row => row.year, @columns, default_sort: "-year")

  <section>
    <hgroup>
      <h2>"The real counts"</h2>
      if ratio(@yearly) is some(overall) {
        <p>"So far it has multiplied {overall} a year."</p>
      }
    </hgroup>
    <data_table.Table table={@table} label="The real counts" class="harvests"/>
    if @table.page_count > 1 { <data_table.Footer table={@table}/> }
  </section>
}
