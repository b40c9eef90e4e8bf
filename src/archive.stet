// Every change that has been entered, to search, filter and sort.
import text_search
import extra/data_table { Query, ServerPage }
import server/backend { User }
import ./state { State }
import ./summary { Summary }

export query search(user: User, db: State, query: Query) -> ServerPage<Summary> {
  (statuses, sizes, words) =
    (query.filter_values("status"), query.filter_values("size"), query.search_words())
  var found = db.changes.all().map(row => Summary(db, user, row.key(), row.value()))
  found.retain(it => statuses.is_empty() or statuses.has(it.status.name))
  found.retain(it => sizes.is_empty() or sizes.has(it.size.name))
  found.retain(it => words.all(word => text_search.contains(searchable_text(it), word)))

  order = query.order("-entered_at")
  sort(edit found, order.field)
  if order.is_descending { found.reverse() }
  query.page_of(found)
}

fn searchable_text(change: Summary) -> Text {
  "#{change.id} {change.title} {change.author} {change.reviewer else ""}"
}

fn sort(edit changes: List<Summary>, field: Str) {
  match field {
    "title" => changes.sort_by(it => it.title.lower_ascii())
    "size" => changes.sort_by(it => it.size.points)
    "status" => changes.sort_by(it => Int(it.status))
    "author" => changes.sort_by(it => it.author.lower_ascii())
    "reviewer" => changes.sort_by(it => (it.reviewer else "").lower_ascii())
    else => changes.sort_by(it => it.id)
  }
}
