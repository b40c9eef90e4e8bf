// How far back the lead's chart looks.
pub table Span | label: Str     | days: Int? {
  all_time     | "All time"     | none
  quarter      | "Last 90 days" | 90
  month        | "Last 30 days" | 30
  week         | "Last 7 days"  | 7
}
