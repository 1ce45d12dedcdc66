// A variety's real counts, by which the grower can judge how much it usually multiplies.
import fields
import extra/data_table
import ../../src/variety { Harvest }

data Row { year: Text, planted: Int?, counted: Int, growth: Text, sent: Int }

Row is fields.Fields

fn Row.new(harvest: Harvest) -> Row {
  Harvest { year, planted, counted, sent } = harvest
  Row { year: "{year}", planted, counted, growth: ratio(counted, planted else 0) else "", sent }
}

// Like everything else here, this is rounded down.
fn ratio(counted: Int, planted: Int) -> Text? {
  if planted == 0 { return none }
  hundredths = counted * 100 / planted
  "×{hundredths / 100}.{(hundredths % 100).zero_pad(2)}"
}

fn overall_ratio(harvests: [Harvest]) -> Text? {
  grown = harvests.filter(harvest => (harvest.planted else 0) > 0)
  ratio(
    grown.sum(harvest => Int(harvest.counted)),
    grown.sum(harvest => Int(harvest.planted else 0)),
  )
}

pub view Harvests(harvests: List<Harvest>) {
  live columns = [
    data_table.column("year", "Summer"),
    data_table.column("planted", "Planted"),
    data_table.column("counted", "Dug"),
    data_table.column("growth", "Multiplied", sortable: false, numeric: true),
    data_table.column("sent", "Handed over"),
  ]
  live rows = harvests.map(harvest => Row(harvest))
  live table = data_table.table(@rows, row => row.year, @columns, default_sort: "-year")

  <section>
    <hgroup>
      <h2>"The real counts"</h2>
      if overall_ratio(harvests) is some(overall) {
        <p>"So far it has multiplied {overall} a year."</p>
      }
    </hgroup>
    <data_table.Table table={@table} label="The real counts" class="harvests"/>
    if @table.page_count > 1 { <data_table.Footer table={@table}/> }
  </section>
}
