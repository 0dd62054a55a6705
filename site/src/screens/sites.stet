// Every site in the book, in a table.
import fields
import extra/data_table { DataTable, FilterOption, Query }
import ../book
import ../parts/add_sites { AddSitesButton }
import ../parts/condition_badge { ConditionBadge }
import ../parts/house { House }
import ../parts/layout { Layout }
import ../parts/removal { remove_sites }
import ../parts/set_many { SetMany }
import ../rules/address
import ../rules/pace { Pace }
import ../rules/profile { Condition, Profile }
import ../rules/site { Importance, Preference }
import ../words

data Row {
  id: Text,
  name: Text,
  address: Text,
  // A search finds a site by its note, or by an address that it has left.
  keywords: Text,
  condition: Condition,
  importance: Importance,
  own_gap: Int?,
  days_between_updates: F64?,
  days_unseen: Int?,
  chance: F64?,
  visits: Int,
}

Row is fields.Fields { writes_null = true }

fn row_for(profile: Profile) -> Row {
  site = profile.site
  is_seen = profile.past.last_look() is not none
  Row {
    id: site.id,
    name: site.name,
    address: address.short(site.address()),
    keywords: "{site.note} {site.addresses().join(" ")}",
    condition: profile.condition(),
    importance: site.importance,
    own_gap: site.own_gap,
    days_between_updates: if profile.evidence.is_empty() {
      none
    } else {
      profile.pace.days_between_updates()
    },
    days_unseen: if is_seen { profile.standing.gap } else { none },
    chance: if is_seen and profile.condition() != :gone { profile.standing.chance } else { none },
    visits: site.history.visits.size,
  }
}

const conditions = Condition.all.map(it => FilterOption { value: it.name, label: it.label })
const importances = Importance.all.map(it => FilterOption { value: it.name, label: it.label })

live columns = [
  data_table.column("name", "Site", cell_class: "wrap", also_shows: ["keywords"]),
  data_table.column("condition", "State", options: conditions, searchable: false),
  data_table.column("importance", "Importance", options: importances, searchable: false),
  data_table.column("own_gap", "Own gap", searchable: false),
  data_table.column("days_between_updates", "Changes about", searchable: false),
  data_table.column("days_unseen", "Last seen", searchable: false),
  data_table.column("chance", "Chance of a change", searchable: false),
  data_table.column("visits", "Visits", searchable: false),
]

pub view Sites(
  edit search: Text = "",
  edit filter: Text = "",
  edit sort: Text = "",
  edit page: Int = 1,
  edit page_size: Int = 25,
) at "/sites" in Layout {
  live rows = book.profiles.map(profile => row_for(profile))
  live query = Query {
    search: @search,
    filter: @filter,
    sort: @sort,
    page: @page,
    page_size: @page_size,
  }

  live table = data_table.table(
    @rows,
    row => row.id,
    @columns,
    @query,
    default_sort: "name",
    selectable: true,
    on.query: (@search, @filter, @sort, @page, @page_size) = value.parts(),
  )

  fn remove_selected() {
    if await remove_sites(@table.selected_rows().map(row => row.id)) { @table.clear_selection() }
  }

  fn set_selected(preference: Preference) {
    set_many.apply(@table.selected_rows().map(row => row.id), preference)
    @table.clear_selection()
  }

  <title>"Sites · Visiting Book"</title>
  <header>
    <hgroup>
      <h1>"Sites"</h1>
      <p>"{book.sites.size.with_noun("site", "sites")} in the book"</p>
    </hgroup>
    <AddSitesButton class="primary"/>
  </header>
  <DataTable table={@table} class="sites" label="Sites" empty="There are no sites in the book yet.">
    view cell(row, field) { <Cell row={row} field={field}/> }
    view buttons() {
      count = @table.selected_rows().size
      if count > 0 {
        <SetMany count={count} on.choose={set_selected(value)}/>
        <button class="danger" on.click={await remove_selected()}>
          "Remove {count.with_noun("site", "sites")}"
        </button>
      }
    }
  </DataTable>
}

view Cell(row: Row, field: Str) {
  match field {
    "name" => <div class="site">
      <House id={row.id} chance={row.chance else 0.0} class="portrait"/>
      <div>
        <a class="row-link" href="/sites/{row.id}">{row.name}</a><small>{row.address}</small>
      </div>
    </div>
    "condition" => <ConditionBadge condition={row.condition}/>
    else => "{row.figure(field)}"
  }
}

fn Row.figure(self, field: Str) -> Text {
  match field {
    "importance" => @importance.label
    "own_gap" => "{@own_gap else return "–"} days"
    "days_between_updates" => {
      days = @days_between_updates else return "not known yet"
      words.how_often(Pace { updates_a_day: 1.0 / days })
    }
    "days_unseen" => words.days_ago(@days_unseen else return "never")
    "chance" => words.percent(@chance else return "–")
    else => "{@visits}"
  }
}
