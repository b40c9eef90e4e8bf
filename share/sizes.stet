// How big a change is, and how many points of work its review counts for.
pub table ChangeSize | points: Int | label: Str | hint: Str {
  small              | 1           | "Small"    | "A quick look"
  medium             | 3           | "Medium"   | "A careful read"
  large              | 8           | "Large"    | "A long sitting"
}
