// The card that gives the result of the last trial to finish.
import fields
import icons { Icon }
import extra/data_table
import ./life/outcomes { Outcomes }
import ./report { Report }
import ./rules/plan { Exit }
import ./stage
import ./trials

data Row { gate: Text, dry: Int, wet: Int, late: Int, not_out: Int }

Row is fields.Fields

fn row_of(gate: Str, counted: Outcomes) -> Row {
  Row { gate, dry: counted.dry, wet: counted.wet, late: counted.late, not_out: counted.not_out }
}

fn close() {
  trials.show_card(false)
  Window.focus("last-result")
}

fn put_back_best() {
  stage.put_back_best()
  close()
}

pub view ResultCard(report: Report) {
  live columns = [
    ("gate", "Gate"), ("dry", "Dry"), ("wet", "Wet"), ("late", "Late"), ("not_out", "Not out"),
  ].map(((field, label)) => data_table.column(field, label, sortable: false))
  live rows = Exit.all.map(exit => row_of(exit.title, report.gates[Int(exit)]))
    + [row_of("Total", outcomes.total(report.gates))]
  live table = data_table.table(@rows, row => row.gate, @columns)

  <section
    class="panel result"
    aria-label="Result of the trial"
    tabindex="-1"
    autofocus
    on.keydown.escape={close()}
  >
    <h2>"{report.score().with_commas()} of 1,000 left dry"</h2>
    <button class="ghost icon small" aria-label="Close the result" on.click={close()}>
      <Icon name={icons.x}/>
    </button>
    <dl>
      <div><dt>"Previous"</dt><dd>{report.previous?.with_commas() else "none"}</dd></div>
      <div><dt>"Best"</dt><dd>{report.best.with_commas()}</dd></div>
    </dl>
    if report.is_new_best { <span class="badge primary">"New best"</span> }
    <data_table.Table table={@table} label="How people left, by gate" cards={false}/>
    <footer>
      <p>"Dry is on time and under 25% soaked. Anyone late is only counted as late."</p>
      <button class="small" disabled={trials.is_running} on.click={put_back_best()}>
        "Put back best"
      </button>
    </footer>
  </section>
}
