// Every lot, to search and sort. The search is kept in the address, so Back returns to it.
import locale
import extra/data_table { DataTable, FilterOption, Query }
import ../../share/allowance { minutes_text }
import ../../share/standing { Standing }
import ../../src/all_lots { Line }
import ./gauge { StandingBadge, TimeLeftCell }
import ./layout { Shell }

view AllLotsScreen(
  edit search: Text = "",
  edit filter: Text = "",
  edit sort: Text = "",
  edit page: Int = 1,
  edit page_size: Int = 25,
) at "/lots" in Shell {
  live found = await Server.all_lots.page(Query {
    search: @search,
    filter: @filter,
    sort: @sort,
    page: @page,
    page_size: @page_size,
  })

  live query = Query {
    search: @search,
    filter: @filter,
    sort: @sort,
    page: @page,
    page_size: @page_size,
  }

  live standings = Standing.all.map(it => FilterOption { value: it.name, label: it.title() })
  live columns = [
    data_table.column("code", "Lot"),
    data_table.column("goods", "Goods"),
    data_table.column("load", "Load", sortable: false, cell_class: "wrap"),
    data_table.column("registered", "Registered"),
    data_table.column("standing", "Status", options: @standings),
    data_table.column("used", "Used"),
    data_table.column("left", "Allowance"),
  ]
  live table = data_table.table(
    @found.rows,
    line => line.code,
    @columns,
    @query,
    default_sort: "-registered",
    server_total: @found.total,
    is_loading: @found.query != @query,
    on.query: (@search, @filter, @sort, @page, @page_size) = value.parts(),
  )

  <title>"All lots · Time Out of Cold"</title>
  <header>
    <hgroup>
      <h1>"All lots"</h1><p>"Every lot that you can see, however long ago it was decided."</p>
    </hgroup>
  </header>
  <DataTable table={@table} label="Lots" empty="There are no lots yet.">
    view cell(line, field) { <Cell line={line} field={field}/> }
  </DataTable>
}

view Cell(line: Line, field: Str) {
  match field {
    "code" => <a class="row-link" href="/lots/{line.code}">{line.code}</a>
    "goods" => {
      "{line.goods}"
      if line.is_sample { <span class="muted">" · sample"</span> }
    }
    "load" => "{line.load}"
    "registered" => "{locale.date_time(line.registered)}"
    "standing" => <StandingBadge standing={line.standing}/>
    "used" => "{minutes_text(line.used)}"
    else => <TimeLeftCell used={line.used} left={line.left}/>
  }
}
