// The notebook as it is on the page: a table, and the button that adds to it.
import browser
import icons { Icon }
import extra/data_table { Query }
import ./columns { Column, csv_of }
import ./grid { Edge }
import ./notebook { Notebook, most_rows }
import ./pan { Dials }
import ./world { Readings }

var book = Notebook()

// All the rows are on one page.
var query = Query { page_size: most_rows }

// The table lines up numbers on the right by itself, and the ridge's yes or no is made to match.
live table_columns = Column.all.map(
  column => data_table.column(column.name, column.label, numeric: column == :has_ridge)
) + [data_table.actions_column("Remove")]

live table = data_table.table(
  @book.rows,
  row => "{row.number}",
  @table_columns,
  @query,
  default_sort: Column.number.name,
  selectable: true,
  on.query: @query = value,
)

pub live chosen_rows = @table.selected_rows()

pub fn record(dials: Dials, edge: Edge, readings: Readings) { @book.record(dials, edge, readings) }

pub view RecordButton(on.record) {
  <div class="row record">
    <button
      class="primary"
      disabled={@book.is_full()}
      aria-describedby="room"
      on.click={on.record()}
    >
      "Record"
    </button>
    <p id="room" class="note" role="status">
      if @book.is_full() {
        "The "
        <a href="#notebook">"notebook"</a>
        " is full, at {most_rows} rows. Remove one to record another."
      } else {
        "The "
        <a href="#notebook">"notebook"</a>
        " below has {@book.rows.size.with_noun("row", "rows")}."
      }
    </p>
  </div>
}

pub view Sheet() {
  <section id="notebook" class="panel" aria-label="Notebook" tabindex="-1">
    <header class="row">
      <h2>"Notebook"</h2>
      <button
        class="small"
        on.click={Files.download(File([csv_of(@book.rows)], "weather-notebook.csv"))}
      >
        <Icon name={icons.download}/>"Download CSV"
      </button>
    </header>
    <p class="note">
      "Tick a row to lay its profile faintly under the live one. "
      "Rows outlast New pan, the other chores and a reset of the graphics, but not a reload. "
      "Counterclockwise is positive. Seconds count from a new pan, or from the last change of a dial."
    </p>
    <data_table.Table
      table={@table}
      label="Recorded rows"
      class="sheet pin-first"
      cards={false}
      empty="Nothing is recorded yet. Press Record to add a row."
    >
      view cell(row, field) {
        if Column.from_name(field) is some(column) {
          {column.text_in(row)}
        } else {
          <button
            class="ghost icon small"
            aria-label="Remove row {row.number}"
            on.click={@book.remove(row.number)}
          >
            <Icon name={icons.trash_2}/>
          </button>
        }
      }
    </data_table.Table>
  </section>
}
