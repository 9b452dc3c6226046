// Reduces pages for tests, and puts the results in words.
import ./budget { Budget }
import ./gather { gather }
import ./kept { Kept }
import ./page { Layer, Page }
import ./page_file
import ./reduce { Reduction, reduce }
import ./report { Totals, report }

pub table Limit | budget: Budget {
  unlimited     | Budget { spare_bytes: none }
  tight         | Budget { spare_bytes: 0 }
}

// Reduces a page from a file that this program wrote, so it has to fit in its own size.
pub fn reduce_own(sample: Page, keep: [Text] = [], gathers: Bool = false) -> Reduction {
  (size, kept) = (page_file.encode(sample).size, Kept { names: Set.of(keep) })
  if gathers { gather(sample, size, kept) } else { reduce(sample, size, kept) }
}

// Returns the report, with totals of 0.
pub fn report_on(reduction: Reduction) -> Text {
  totals = Totals { layers: 0, bytes: 0 }
  report(totals, totals, reduction)
}

// Lists layers from the bottom up, with `+` before each merged name and a group's layers in
// brackets.
pub fn listing(layers: [Layer]) -> Text {
  layers
    .map(layer => match layer.content {
      :drawing(_, _) => ([layer.name] + layer.merged_names).join("+")
      :group(_, inner) => "{layer.name}[{listing(inner)}]"
    })
    .join(" ")
}
