// A table of the report. Each column says which field it shows, how it's written, and when.
import fields
import extra/data_table { Column, column }
import ../rules/money { Dollars, Rate, in_dollars, write_rate }
import ../rules/slots { in_hours }

type Format = plain | dollars | hours | price(marked_by: Text) | picture

pub type CostColumn { column: Column, format: Format, is_shown: Bool = true }

// A name can be any length, so it wraps.
pub fn name(field: Str, label: Str) -> CostColumn {
  CostColumn { column: column(field, label, cell_class: "wrap"), format: :plain }
}

pub fn plain(field: Str, label: Str) -> CostColumn {
  CostColumn { column: column(field, label), format: :plain }
}

// The field counts cents.
pub fn dollars(field: Str, label: Str) -> CostColumn {
  CostColumn { column: column(field, label), format: :dollars }
}

// The field counts slots.
pub fn hours(field: Str, label: Str) -> CostColumn {
  CostColumn { column: column(field, label), format: :hours }
}

// The field is a Rate, and the one that it's `marked_by` says whether to mark it as a sample.
pub fn price(field: Str, label: Str, marked_by: Str) -> CostColumn {
  CostColumn { column: column(field, label), format: :price(marked_by) }
}

// It has what the table's `picture` draws for each row, and is left out on a phone.
pub fn picture(label: Str) -> CostColumn {
  CostColumn {
    column: column("picture", label, cell_class: "wide-only", has_data: false),
    format: :picture,
  }
}

pub fn CostColumn.only_if(self, is_shown: Bool) -> CostColumn { CostColumn { ..self, is_shown } }

// `totals` is drawn below the rows, however they're sorted. A table that `is_short` fits on one of
// data_table's pages. Any other is one long list, which on screen draws just the rows in view.
pub view CostTable<T: fields.Fields + Owned + Copy>(
  label: Str,
  columns: [CostColumn],
  rows: List<T>,
  id_of: fn(T) -> Text,
  totals: data_table.Row<T>? = none,
  empty: Str = "",
  is_short: Bool = false,
  picture: view(T) = view(_row) {},
) {
  live shown = columns.filter(it => it.is_shown).map(it => copy it.column)
  live formats = Map.of(columns, it => (it.column.field, it.format))
  live table = data_table.table(rows, id_of, @shown, is_paged: is_short)

  <data_table.Table table={@table} label={label} empty={empty}>
    view body() {
      <data_table.Rows table={@table}>
        view row(index, row) {
          <data_table.TableRow table={@table} index={index} row={row}>
            view cell(record, field) {
              if @formats[field] == :picture {
                picture(record)
              } else {
                <Cell record={record} field={field} format={@formats[field]}/>
              }
            }
          </data_table.TableRow>
        }
      </data_table.Rows>
      if totals is some(row) {
        <data_table.TableRow class="totals" table={@table} index={rows.size} row={row}>
          view cell(record, field) {
            <Cell record={record} field={field} format={@formats[field]}/>
          }
        </data_table.TableRow>
      }
    }
  </data_table.Table>
}

view Cell<T: fields.Fields + Owned + Copy>(record: T, field: Str, format: Format) {
  match format {
    :plain => "{value_of(record, field).text}"
    :dollars => "{in_dollars(number_in(record, field))}"
    :hours => "{in_hours(number_in(record, field))}"
    :price(marked_by) => <span>
      if value_of(record, marked_by).value == :bool(true) {
        <span class="badge warning">"same as the sample"</span>" "
      }
      "${write_rate(rate_in(record, field)).with_commas()}"
    </span>
    :picture => {}
  }
}

// It panics if the record has no such field.
fn value_of<T: fields.Fields + Owned + Copy>(record: T, field: Str) -> fields.NamedValue {
  fields.map_values([record], [field], found => copy found[0])[0]
}

fn number_in<T: fields.Fields + Owned + Copy>(record: T, field: Str) -> Int {
  :int(number) = value_of(record, field).value else panic("{field} isn't a whole number")
  number
}

fn rate_in<T: fields.Fields + Owned + Copy>(record: T, field: Str) -> Rate {
  :decimal(units, 6) = value_of(record, field).value else panic("{field} isn't a rate")
  Rate(Dollars.units(units))
}
