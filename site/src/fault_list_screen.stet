// Every fault, by its stage.
import fields
import icons { Icon }
import locale
import extra/data_table { column, DataTable }
import widgets/tabs
import ../../share/vocabulary { Stage }
import ../../src/account
import ../../src/desk { Summary }
import ../../src/faults
import ./labels { ConditionTags, ProofMoons, StageBadge }
import ./layout { Shell }

table Shelf | label: Str       | when_empty: Str {
  current   | "Current"        | "Nothing needs a repair or is awaiting proof."
  to_repair | "To repair"      | "Nothing needs a repair."
  waiting   | "Awaiting proof" | "No repair is awaiting proof."
  closed    | "Closed"         | "No repair has been proved yet."
  every     | "All"            | "No fault has been reported yet."
}

table holds(shelf: Shelf, stage: Stage) -> Bool {
  :current or :to_repair | :open or :reopened => true
  :current or :waiting   | :waiting           => true
  :closed                | :closed            => true
  :every                 | _                  => true
  _                      | _                  => false
}

// The table searches and sorts by fields, so the fault's label and its conditions are here as text.
// A failed repair's quiet nights are left out of `proofs`.
data Row { fault: Summary, label: Text, conditions: Text, proofs: Int }

Row is fields.Fields

fn Row.new(fault: Summary) -> Row {
  conditions = fault.conditions.map(condition => condition.name).join(", ")
  proofs = if fault.stage is :reopened { 0 } else { fault.proofs }
  Row { fault, label: "F-{fault.number}", conditions, proofs }
}

view FaultList(edit show: Shelf = :current) at "/faults" in Shell {
  live me = await Server.account.me()
  live all_faults = await Server.faults.all()

  <title>"Faults"</title>
  <main class="flow">
    <header>
      <h1>"Faults"</h1>
      if @me.may.has(:report) {
        <a class="button primary" href="/report"><Icon name={icons.plus}/>"Report a fault"</a>
      }
    </header>
    <tabs.Tabs
      id="shelves"
      aria-label="Stages"
      items={Shelf.all}
      selected={@show}
      on.select={@show = value}
    >
      view label(shelf) {
        "{shelf.label} "
        <span class="muted number">"{@all_faults.count(fault => holds(shelf, fault.stage))}"</span>
      }
    </tabs.Tabs>
    <tabs.Panel id="shelves">
      <FaultTable
        shown={@all_faults.filter(fault => holds(@show, fault.stage))}
        empty={@show.when_empty}
      />
    </tabs.Panel>
  </main>
}

view FaultTable(shown: [Summary], empty: Str) {
  live columns = [
    column("fault.title", "Fault", cell_class: "wrap", also_shows: ["label"]),
    column("conditions", "Conditions", cell_class: "wrap"),
    column("fault.stage", "Stage", searchable: false),
    column("proofs", "Proof", searchable: false),
    column("fault.first_seen", "First seen"),
  ]
  live table = data_table.table(
    shown.map(fault => Row(fault)),
    row => row.label,
    @columns,
    default_sort: "fault.stage",
  )

  <DataTable table={@table} label="Faults" empty={empty}>
    view cell(row, field) {
      fault = row.fault
      match field {
        "fault.title" => {
          <a class="row-link" href="/faults/{fault.number}">{fault.title}</a>
          <small class="muted code">" {row.label}"</small>
        }
        "conditions" => <ConditionTags conditions={fault.conditions}/>
        "fault.stage" => <StageBadge fault={fault}/>
        "proofs" => if fault.stage is :waiting | :closed {
          <ProofMoons proofs={row.proofs}/>
        }
        else => "{locale.date(fault.first_seen)}"
      }
    }
  </DataTable>
}
