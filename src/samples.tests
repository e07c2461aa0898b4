// What the tests of single modules share.
import ./grids { Grid }
import ./review { Finding, Item }
import ./sheets { Sheet }
import ./values { Value }

pub fn grid(text: Str) -> Grid<Value> { Sheet.read(text).grid }

// The review list's rows for a table that's named t.
pub fn as_listed(findings: [Finding]) -> List<Text> {
  items = findings.map(finding => Item { name: "t", finding })
  review.to_csv(items).lines()[1..].map(line => Text(line))
}
