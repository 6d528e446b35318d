// The record of every fault, and what became of it.
import fields
import extra/data_table
import ../rules/chart { Mirror }
import ../rules/debrief { Debrief }
import ../rules/fault { Fault, bill_for }
import ../words/terms { money, name_of }

data Entry {
  mirror: Mirror,
  fault: Text,
  began: Int,
  admitted: Int?,
  first_price: Int,
  paid: Int?,
  outcome: Text,
}

Entry is fields.Fields

fn entry(mirror: Mirror, fault: Fault, debrief: Debrief) -> Entry {
  Entry {
    mirror,
    fault: name_of(fault.kind),
    began: fault.began,
    admitted: debrief.first_admitted(mirror).map(week => Int(week)),
    first_price: bill_for(fault.first_severity),
    paid: fault.paid(),
    outcome: outcome(mirror, fault, debrief),
  }
}

fn outcome(mirror: Mirror, fault: Fault, debrief: Debrief) -> Text {
  flaw = debrief.flaws.first_where(it => it.mirror == mirror) else return "Repaired"
  lateness = if fault.repair_ordered is none { "" } else { ", repair unfinished" }
  "In the picture at severity {flaw.severity}{lateness}"
}

pub view Ledger(debrief: Debrief, on.open: Mirror) {
  live entries =
    Mirror.all.filter_map(mirror => entry(mirror, try debrief.faults.get(mirror), debrief))
  live columns = [
    data_table.column("mirror", "Mirror"),
    data_table.column("fault", "Fault"),
    data_table.column("began", "Began"),
    data_table.column("admitted", "First admitted"),
    data_table.column("first_price", "Price at first", numeric: true),
    data_table.column("paid", "You paid", numeric: true),
    data_table.column("outcome", "Outcome"),
  ]
  live table = data_table.table(@entries, it => it.mirror.name, @columns, default_sort: "began")

  <section class="ledger">
    <h2>"The record of faults"</h2>
    <data_table.Table table={@table} label="Faults">
      view cell(row, field) {
        match field {
          "mirror" => <button
            class="link"
            aria-label="Unfold {row.mirror.label}"
            on.click={on.open(row.mirror)}
          >
            {row.mirror.label}
          </button>
          "began" => "Week {row.began}"
          "admitted" => if row.admitted is some(week) { "Week {week}" } else { "Never" }
          "first_price" => "{money(row.first_price)}"
          "paid" => if row.paid is some(bill) { {money(bill)} } else { "Nothing" }
          else => "{@table.cell_text(row, field)}"
        }
      }
    </data_table.Table>
  </section>
}
