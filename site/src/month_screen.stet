// The night log, a month at a time.
import fields
import icons { Icon }
import locale
import time { Date, YearMonth }
import extra/data_table { column }
import ../../src/nights { FaultName, NightSheet }
import ./labels { LoggedConditions, NotSignedOff, short_date }
import ./layout { Shell }

view MonthScreen(month: YearMonth? = none) at "/nights" in Shell {
  live log = await Server.nights.in_month(month)

  <title>"Night log"</title>
  <main class="flow">
    <header>
      <hgroup>
        <h1>"Night log"</h1>
        <p>{locale.date(@log.month.first_day(), :month_and_year)}</p>
      </hgroup>
      <nav class="row" aria-label="Months">
        if @log.month.plus_months(-1) is some(earlier) {
          <a class="button" href="/nights?month={earlier}">
            <Icon name={icons.chevron_left}/>"Earlier"
          </a>
        }
        if @log.later is some(later) {
          <a class="button" href="/nights?month={later}">
            "Later"<Icon name={icons.chevron_right}/>
          </a>
        }
      </nav>
    </header>
    <NightTable sheets={@log.nights}/>
  </main>
}

data Row { date: Date, sheet: NightSheet }

Row is fields.Fields

view NightTable(sheets: [NightSheet]) {
  live columns = [
    column("date", "Night", width: 130),
    column("conditions", "Conditions", cell_class: "wrap", has_data: false),
    column("proved", "Proof for", width: 170, cell_class: "wrap", has_data: false),
    column("came_back", "Came back", width: 130, cell_class: "wrap", has_data: false),
    column("by", "Logged by", width: 150, has_data: false),
    column("signed_off", "Signed off by", width: 160, has_data: false),
  ]
  live rows = sheets.map(sheet => Row { date: sheet.date, sheet })
  live table =
    data_table.table(@rows, row => "{row.date}", @columns, default_sort: "-date", is_paged: false)

  <data_table.Table table={@table} label="Nights">
    view cell(row, field) { <NightCell sheet={row.sheet} field={field}/> }
  </data_table.Table>
}

view NightCell(sheet: NightSheet, field: Str) {
  match (field, sheet.logged) {
    ("date", _) => <a class="row-link" href="/nights/{sheet.date}">{short_date(sheet.date)}</a>
    ("conditions", none) => <span class="status warning">"Not logged"</span>
    ("conditions", some(logged)) => <LoggedConditions logged={logged}/>
    ("proved", _) => <FaultBadges faults={sheet.credits.map(it => it.fault)} tone="success"/>
    ("came_back", some(logged)) => <FaultBadges faults={logged.came_back} tone="danger"/>
    ("by", some(logged)) => <span class="muted">{logged.by.name}</span>
    ("signed_off", some(logged)) => if logged.signed_off is some(by) {
      <span class="muted">{by.name}</span>
    } else {
      <NotSignedOff/>
    }
    else => {}
  }
}

view FaultBadges(faults: [FaultName], tone: Literal) {
  for fault in faults {
    <a class="badge {tone}" href="/faults/{fault.number}" data-tip={fault.title}>
      "F-{fault.number}"
    </a>
  }
}
