// The record of every hearing: what the director said, and what it paid.
import fields
import extra/data_table
import ../rules/chart { Mirror }
import ../rules/hearing { Hearing }
import ../words/committee { money_moved }
import ../words/terms { labels }

data Entry { week: Text, disclosed: Text, passed: Text, money: Text }

Entry is fields.Fields

fn entry(hearing: Hearing) -> Entry {
  Entry {
    week: "Week {hearing.week}",
    disclosed: disclosures(hearing),
    passed: labels_or_nothing(hearing.passed),
    money: money_moved(hearing),
  }
}

fn labels_or_nothing(mirrors: [Mirror]) -> Text {
  if mirrors.is_empty() { "Nothing" } else { labels(mirrors) }
}

fn disclosures(hearing: Hearing) -> Text {
  if hearing.already_disclosed.is_empty() { return labels_or_nothing(hearing.disclosed) }
  news = if hearing.disclosed.is_empty() { "Nothing new" } else { labels(hearing.disclosed) }
  "{news} ({labels(hearing.already_disclosed)} already disclosed)"
}

pub view Transcript(hearings: [Hearing]) {
  live entries = hearings.map(hearing => entry(hearing))
  live columns = [
    data_table.column("week", "Hearing", sortable: false),
    data_table.column("disclosed", "You disclosed", sortable: false),
    data_table.column("passed", "You passed as ready", sortable: false),
    data_table.column("money", "Money", sortable: false),
  ]
  live table = data_table.table(@entries, it => it.week, @columns)

  <section class="transcript">
    <h2>"The record of hearings"</h2>
    <data_table.Table table={@table} label="Hearings"/>
  </section>
}
