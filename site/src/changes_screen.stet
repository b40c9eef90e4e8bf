// Every change that the team has entered. The search, filters and order are kept in the address.
import extra/data_table { FilterOption, Query }
import widgets/relative_time { RelativeTime }
import ../../share/sizes { ChangeSize }
import ../../src/archive
import ../../src/change { Status }
import ../../src/summary { Summary }
import ./change_parts { SizeBadge, StatusMark, status_label }
import ./layout { Shell }

view ChangesScreen(
  edit search: Text = "",
  edit filter: Text = "",
  edit sort: Text = "",
  edit page: Int = 1,
  edit page_size: Int = 25,
) at "/changes" in Shell {
  live query = Query {
    search: @search,
    filter: @filter,
    sort: @sort,
    page: @page,
    page_size: @page_size,
  }

  live found = await Server.archive.search(Query {
    search: @search,
    filter: @filter,
    sort: @sort,
    page: @page,
    page_size: @page_size,
  })

  live table = data_table.table(
    @found.rows,
    it => "{it.id}",
    columns(),
    @query,
    default_sort: "-entered_at",
    server_total: @found.total,
    is_loading: @found.query != @query,
    on.query: (@search, @filter, @sort, @page, @page_size) = value.parts(),
  )

  <title>"Changes"</title>
  <hgroup>
    <h1>"Changes"</h1>
    <p>"Open one to see who shared its weight, and why it went where it did."</p>
  </hgroup>
  <data_table.DataTable
    table={@table}
    label="Changes"
    empty="Nobody has asked for a review yet."
    cell={Cell}
  />
}

fn columns() -> List<data_table.Column> {
  sizes = ChangeSize.all.map(it => FilterOption { value: it.name, label: it.label })
  statuses = Status.all.map(it => FilterOption { value: it.name, label: status_label(it) })
  [
    data_table.column("title", "Change", cell_class: "wrap"),
    data_table.column("size", "Size", options: sizes),
    data_table.column("status", "Status", options: statuses),
    data_table.column("author", "Author"),
    data_table.column("reviewer", "Reviewer"),
    data_table.column("entered_at", "Entered"),
  ]
}

view Cell(row: Summary, field: Text) {
  match field {
    "title" => <a class="row-link" href="/changes/{row.id}">
      "{row.title} "<span class="muted">"#{row.id}"</span>
    </a>
    "size" => <SizeBadge size={row.size}/>
    "status" => <StatusMark status={row.status}/>
    "author" => "{row.author}"
    "reviewer" => "{row.reviewer else "–"}"
    else => <RelativeTime at={row.entered_at} is_past={true}/>
  }
}
