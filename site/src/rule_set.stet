// The two sets of rules. A planet keeps the one that it was dealt with.
pub table RuleSet | title: Str | blurb: Str {
  classic         | "Classic"  | "Boulders only stack, and each push boils off 1 ice."
  rough           | "Rough"    | "Heavy boulders shove light ones, and ice boils at 2 below a total of 100."
}
