// How far back a screen looks. Each is whole weeks, so that no weekday counts more than another.
pub table Period | label: Str | days: Int? {
  week           | "7 days"   | 7
  month          | "4 weeks"  | 28
  quarter        | "13 weeks" | 91
  ever           | "All time" | none
}
