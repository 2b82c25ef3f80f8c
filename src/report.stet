// The comparison as tables for a person to read.
import unicode
import ./comparison { Comparison, Plan }
import ./stampede { Tally }

pub fn text(results: Comparison) -> Text {
  [
    heading(results.plan),
    section("Sheep heard, on average", results, tally => heard_cell(tally)),
    section("Sheep missed, on average", results, tally => missed_cell(tally)),
  ].join("\n")
}

fn heading(plan: Plan) -> Text {
  "Each flock gets {counted(plan.tries, "frame")} of {counted(plan.slot_count, "slot")}. "
    + "Each figure is from {counted(plan.stampedes, "stampede")}, with seed {plan.seed}.\n"
    + "A scheme is the number of copies that a tag sends, or a mixture of COPIES:WEIGHT.\n"
}

fn counted(count: Int, noun: Str) -> Text { count.with_noun(noun, "{noun}s") }

// A table with a row for each flock size, and a column for each scheme.
fn section(title: Str, results: Comparison, cell: fn(Tally) -> Text) -> Text {
  var rows: List<List<Text>> = [["sheep"] + results.plan.schemes.map(scheme => "{scheme}")]
  for row in results.rows {
    rows.push(["{row.flock_size}"] + row.tallies.map(tally => cell(tally)))
  }

  "{title}\n{aligned_right(rows)}"
}

fn aligned_right(rows: [List<Text>]) -> Text {
  unicode.format_table(rows, List.filled(rows[0].size, unicode.Align.right))
}

// This rounds down, so that it only equals the flock's size if no sheep was ever missed.
fn heard_cell(tally: Tally) -> Text { tenths_below(tally.heard, tally.stampedes) }

fn missed_cell(tally: Tally) -> Text {
  if tally.missed == 0 { return "none" }
  mean = F64(tally.missed) / F64(tally.stampedes)
  if mean < 0.01 { "<0.01" } else { mean.to_fixed(2) }
}

fn tenths_below(numerator: Int, denominator: Int) -> Text {
  "{numerator / denominator}.{i128(numerator % denominator) * 10 / denominator}"
}
