// The head starts that Gold can have. `missing` is how many boulders Teal starts without.
pub table HeadStart | title: Str     | missing: Int | blurb: Str {
  even              | "None"         | 0            | "Each side starts with seven boulders."
  one_boulder       | "One boulder"  | 1            | "Teal starts without its 3."
  two_boulders      | "Two boulders" | 2            | "Teal starts without its 3 and its innermost 2. A little more ice keeps the tips from flying."
}
