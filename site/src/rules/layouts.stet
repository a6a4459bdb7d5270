// The ready-made chips. Each has a spacing that shows it at its best.
import ./chip { Spacing }
import ./plan { Plan }

pub table Layout | title: Str  | spacing: Spacing {
  line           | "Line"      | 30
  loop           | "Loop"      | 26
  ladder         | "Ladder"    | 34
  necklace       | "Necklace"  | 28
  delta          | "Delta"     | 42
  honeycomb      | "Honeycomb" | 26
}

pub fn Layout.plan(self) -> Plan {
  var plan = Plan {}
  for (column, row, route) in routes(self) { plan.trace(column, row, route) }
  plan
}

// Each route starts at a column and a row, and is written as `Plan.trace` reads it.
fn routes(layout: Layout) -> List<(Int, Int, Str)> {
  match layout {
    :line => [(0, 6, `-------------`)]
    :loop => [(0, 6, `--/////----\\\\\--`), (4, 6, `\\\------///`)]
    :necklace => [
      (0, 6, `-//-\\-////\\\\-/-\-`),
      (2, 6, `\\\///`),
      (10, 6, `\\\-///`),
      (20, 6, `\\//`),
    ]
    :ladder => [
      (0, 6, `--//---<<<-<<<---//--`),
      (4, 6, `\\------<<<-<<<\\--`),
      (10, 4, `jj\\`),
      (14, 4, `jj\\`),
      (20, 4, `jj\\`),
    ]
    :delta => [
      (0, 6, `--///-//--\-----`),
      (4, 6, `\\\-\\--/-----`),
      (9, 3, `\\-\------`),
      (9, 9, `//-/`),
      (18, 2, `\\\\`),
      (18, 10, `////`),
    ]
    :honeycomb => [
      (0, 6, `-//--//--//--\\--`),
      (2, 6, `\\--\\--\\--//--`),
      (8, 4, `\\--//--\\--`),
      (14, 6, `\\--//`),
      (8, 8, `//`),
      (14, 2, `\\`),
      (14, 10, `//`),
      (20, 4, `//`),
      (20, 8, `\\`),
    ]
  }
}
