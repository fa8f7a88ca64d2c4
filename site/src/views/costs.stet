// The report's tables of costs.
import extra/data_table { column }
import ../rules/budget { Budget }
import ../rules/money { Rate, in_dollars, write_rate }
import ../rules/slots { in_hours }
import ../rules/statement {
  TeamCost, recharge_rows, size_costs, size_rates, system_costs, team_costs, team_totals,
}
import ../rules/unused { describe_unused }

// The teams' table has these columns only if some system recharges.
const recharge_fields: List<Text> = ["own_cents", "charged_cents", "passed_on_cents"]

pub view TeamCosts(budget: Budget) {
  live has_recharging = budget.plan.has_recharging()
  live columns = [
    column("team", "Team", cell_class: "wrap"),
    column("part", "Part of the total", cell_class: "wide-only", has_data: false),
    column("systems", "Systems"),
    column("own_cents", "Its own systems"),
    column("charged_cents", "Other teams charge it"),
    column("passed_on_cents", "It charges them"),
    column("net_cents", "Share"),
  ].filter(it => @has_recharging or not recharge_fields.has(it.field))
  live rows = team_costs(budget)
  live table = data_table.table(@rows, row => row.team, @columns, is_paged: false)

  <section class="panel teams">
    <hgroup>
      <h2>"Each team's share"</h2>
      <p>
        "Each machine size's bill is shared by the machine-hours that were used."
        if @has_recharging { " The charges leave out recharges within a team." }
        if budget.pools.any(pool => pool.unused_cents > 0) {
          " {describe_unused(budget.plan.systems)}"
        }
      </p>
    </hgroup>
    <data_table.Table table={@table} label="Teams" empty="No team has a system yet.">
      view body() {
        <data_table.Rows table={@table}>
          view row(index, row) {
            <data_table.TableRow table={@table} index={index} row={row}>
              view cell(team, field) {
                if field == "part" {
                  <progress
                    aria-label="{team.team}'s part"
                    value={team.net_cents}
                    max={max(budget.cents, 1)}
                  ></progress>
                } else {
                  {team_cell(team, field)}
                }
              }
            </data_table.TableRow>
          }
        </data_table.Rows>
        // It isn't one of the table's records, so that it stays last however they're sorted.
        if @has_recharging {
          totals = team_totals(@rows)
          <data_table.TableRow
            class="totals"
            table={@table}
            index={@rows.size}
            row={data_table.Row { id: "", label: totals.team, record: totals }}
          >
            view cell(row, field) { {team_cell(row, field)} }
          </data_table.TableRow>
        }
      }
    </data_table.Table>
    <NoPayer cents={budget.no_payer_cents}/>
    if not @has_recharging { <Total cents={budget.cents}/> }
  </section>
}

fn team_cell(row: TeamCost, field: Str) -> Text {
  match field {
    "team" => row.team
    "systems" => "{row.systems}"
    "own_cents" => in_dollars(row.own_cents)
    "charged_cents" => in_dollars(row.charged_cents)
    "passed_on_cents" => in_dollars(row.passed_on_cents)
    "net_cents" => in_dollars(row.net_cents)
    else => ""
  }
}

pub view Recharges(budget: Budget) {
  live columns = [
    column("from", "System", cell_class: "wrap"),
    column("from_team", "Its team", cell_class: "wrap"),
    column("to", "Cause", cell_class: "wrap"),
    column("to_team", "Cause's team", cell_class: "wrap"),
    column("slots", "Hours caused"),
    column("sole_slots", "Hours as the only cause"),
    column("cents", "Amount"),
  ]
  live table = data_table.table(recharge_rows(budget), row => row.id, @columns, is_paged: false)

  <section class="panel recharges">
    <hgroup>
      <h2>"Recharges"</h2>
      <p>"Each system charges its supporting hours to their causes, which share them equally."</p>
    </hgroup>
    <data_table.Table
      table={@table}
      label="Recharges"
      empty="There are no recharges, since no system that recharges has any supporting hours."
    >
      view cell(row, field) {
        match field {
          "slots" => "{in_hours(row.slots)}"
          "sole_slots" => "{in_hours(row.sole_slots)}"
          "cents" => "{in_dollars(row.cents)}"
          else => "{@table.cell_text(row, field)}"
        }
      }
    </data_table.Table>
  </section>
}

pub view SizeCosts(budget: Budget) {
  live holds_any = budget.plan.holds_any()
  live columns = [
    column("size", "Size"),
    column("held", "Held"),
    column("more", if @holds_any { "Reserve more" } else { "Reserve" }),
    column("reserved_cents", "Reservations"),
    column("on_demand_cents", "On demand"),
    column("cents", "Cost"),
  ].filter(it => @holds_any or it.field != "held")
  live table = data_table.table(size_costs(budget), row => row.size, @columns)

  <section class="panel machines">
    <hgroup>
      <h2>"What to reserve"</h2>
      <p>
        "Reserved machines are billed around the clock, and the rest while they're on."
        if @holds_any { " The costs include those that are already held." }
      </p>
    </hgroup>
    <data_table.Table table={@table} label="Machine sizes">
      view cell(row, field) {
        match field {
          "reserved_cents" => "{in_dollars(row.reserved_cents)}"
          "on_demand_cents" => "{in_dollars(row.on_demand_cents)}"
          "cents" => "{in_dollars(row.cents)}"
          else => "{@table.cell_text(row, field)}"
        }
      }
    </data_table.Table>
    <Total cents={budget.cents}/>
  </section>
}

pub view HourlyPrices(budget: Budget) {
  live columns = [
    column("size", "Size"), column("on_demand", "On demand"), column("reserved", "Reserved"),
  ]
  live table = data_table.table(size_rates(budget), row => row.size, @columns)

  <section class="panel rates">
    <hgroup>
      <h2>"Hourly prices"</h2>
      <p>"What one machine of each size costs for an hour."</p>
    </hgroup>
    <data_table.Table table={@table} label="Hourly prices of machines">
      view cell(row, field) {
        match field {
          "on_demand" => <RateCell rate={row.on_demand} is_marked={row.marks_on_demand}/>
          "reserved" => <RateCell rate={row.reserved} is_marked={row.marks_reserved}/>
          else => "{@table.cell_text(row, field)}"
        }
      }
    </data_table.Table>
  </section>
}

view RateCell(rate: Rate, is_marked: Bool) {
  <span>
    if is_marked { <span class="badge warning">"same as the sample"</span>" " }
    "${write_rate(rate).with_commas()}"
  </span>
}

pub view SystemCosts(budget: Budget) {
  live columns = [
    column("name", "System", cell_class: "wrap"),
    column("team", "Team", cell_class: "wrap"),
    column("painted_slots", "Hours painted"),
    column("added_slots", "Hours added"),
    column("off_slots", "Hours off"),
    column("own_cents", "Cost"),
    column("net_cents", "After recharges"),
  ].filter(it => budget.plan.has_recharging() or it.field != "net_cents")
  live table = data_table.table(system_costs(budget), row => "{row.id}", @columns, is_paged: false)

  <section class="panel systems">
    <hgroup>
      <h2>"Each system's week"</h2>
      <p>"The added hours are for starting up, and for supporting other systems."</p>
    </hgroup>
    <data_table.Table table={@table} label="Systems" empty="There are no systems yet.">
      view cell(row, field) {
        match field {
          "painted_slots" => "{in_hours(row.painted_slots)}"
          "added_slots" => "{in_hours(row.added_slots)}"
          "off_slots" => "{in_hours(row.off_slots)}"
          "net_cents" => "{in_dollars(row.net_cents)}"
          "own_cents" => "{in_dollars(row.own_cents)}"
          else => "{@table.cell_text(row, field)}"
        }
      }
    </data_table.Table>
    <NoPayer cents={budget.no_payer_cents}/>
    <Total cents={budget.cents}/>
  </section>
}

view NoPayer(cents: Int) {
  if cents > 0 {
    <p class="no-payer">
      "Held machines, with no system to pay for them " <span>{in_dollars(cents)}</span>
    </p>
  }
}

view Total(cents: Int) {
  <p class="total">"Total for a week " <span>{in_dollars(cents)}</span></p>
}
