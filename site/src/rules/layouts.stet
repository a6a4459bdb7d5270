// The ready-made chips. Each has a spacing that shows it at its best.
import ./chip { Spacing }
import ./plan { Plan }

pub table Layout | title: Str  | spacing: Spacing {
  ring           | "Loop"      | 30
  necklace       | "Necklace"  | 28
  ladder         | "Ladder"    | 26
  delta          | "Delta"     | 42
  honeycomb      | "Honeycomb" | 26
}

pub fn Layout.plan(self) -> Plan {
  var plan = Plan {}
  for (column, row, route) in routes(self) { plan.trace(column, row, route) }
  plan
}

// Each route starts at a column and a row, and is written as `Plan.trace` reads it.
fn routes(layout: Layout) -> List<(Int, Int, Str)> {
  match layout {
    :ring => [(0, 6, `--/////----\\\\\--`), (4, 6, `\\\\-----////`)]
    :necklace => [
      (0, 6, `-//-\\-////\\\\-/-\-`),
      (2, 6, `\\\///`),
      (10, 6, `\\\-///`),
      (20, 6, `\\//`),
    ]
    :ladder => [
      (0, 6, `--////---------`),
      (4, 6, `\\\\--------<-`),
      (12, 2, `jjjj\\\\`),
      (16, 2, `jjjj\\\\`),
      (20, 2, `jjjj\\\\`),
    ]
    :delta => [
      (0, 6, `--///-//--\-----`),
      (4, 6, `\\\-\\--/-----`),
      (9, 3, `\\-\------`),
      (9, 9, `//-/`),
      (18, 2, `\\\\`),
      (18, 10, `////`),
    ]
    :honeycomb => [
      (0, 6, `-//--//--//--\\--`),
      (2, 6, `\\--\\--\\--//--`),
      (8, 4, `\\--//--\\--`),
      (14, 6, `\\--//`),
      (8, 8, `//`),
      (14, 2, `\\`),
      (14, 10, `//`),
      (20, 4, `//`),
      (20, 8, `\\`),
    ]
  }
}
