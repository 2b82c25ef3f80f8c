// The comparison as tables for a person to read, or as CSV.
import csv
import unicode
import ./comparison { Comparison, Plan, SizeTallies }
import ./flock { FlockSize }
import ./setup { OneIn, Stream }
import ./tally { Tally }

pub fn text(results: Comparison) -> Text {
  var sections: List<Text> = [
    heading(results.plan),
    heard_section(results),
    section("Sheep missed, on average", results, tally => missed_cell(tally)),
    section("Stampedes in which every sheep was heard", results, tally => complete_cell(tally)),
  ]
  if results.plan.stream is not none {
    sections.extend([
      section(
        "Bursts sent per sheep heard",
        results,
        tally => cost_cell(tally.bursts, tally.heard),
      ),
      section(
        "Frames waited per sheep heard",
        results,
        tally => cost_cell(tally.waited, tally.heard),
      ),
    ])
  }

  sections.push(summary(results))
  sections.join("\n")
}

// There's a line for each scheme on each flock size.
pub fn csv_text(results: Comparison) -> Text {
  plan = results.plan
  var out = csv.Writer.for_programs(',', line_ending: :lf)

  // Only the plan decides which columns there are, so any line's figures give their names.
  out.write_cell("scheme")
  for_each_figure(plan, 1, Tally {}, (name, _) => out.write_cell(name))
  out.end_row()

  for column, scheme in plan.schemes {
    scheme_text = "{scheme}"
    for tried in results.by_size {
      out.write_cell(scheme_text)
      tally = tried.tallies[column]
      for_each_figure(plan, tried.flock_size, tally, (_, figure) => out.write_cell("{figure}"))
      out.end_row()
    }
  }

  out.take_text()
}

// Visits a line's figures in order, each with its column's name. The tally's are exact totals over
// all the stampedes.
fn for_each_figure(plan: Plan, flock_size: FlockSize, tally: Tally, visit: fn(Str, Int)) {
  visit("sheep", flock_size)
  visit("slots", plan.slot_count)
  visit("tries", plan.tries)
  visit("stampedes", tally.stampedes)
  visit("heard", tally.heard)
  visit("missed", tally.missed)
  visit("complete", tally.complete)
  visit("frames", tally.frames)

  stream = plan.stream else return
  visit("spread", stream.spread)
  visit("backoff", Int(stream.backs_off))
  visit("bursts", tally.bursts)
  visit("waited", tally.waited)
  if stream.chatty is some(one_in) { visit("chatty", one_in) }
}

fn heading(plan: Plan) -> Text {
  who = if plan.stream is some(stream) and stream.spread > 1 { "sheep" } else { "flock" }
  "Each {who} gets {counted(plan.tries, "frame")} of {counted(plan.slot_count, "slot")}. "
    + "Each figure is from {counted(plan.stampedes, "stampede")}, with seed {plan.seed}.\n"
    + (plan.stream.map(stream => stream_line(stream)) else "")
    + (plan.stream?.chatty.map(one_in => chatty_line(one_in)) else "")
    + "A scheme is the number of copies that a tag sends, or a mixture of COPIES:WEIGHT.\n"
}

fn stream_line(stream: Stream) -> Text {
  arrives = if stream.spread == 1 {
    "all at once"
  } else {
    "over {counted(stream.spread, "frame")}"
  }

  reacts = if stream.backs_off { "backs off" } else { "doesn't back off" }
  "The flock arrives {arrives}, and the reader {reacts}.\n"
}

fn chatty_line(one_in: OneIn) -> Text {
  if one_in == 1 { return "No tag falls silent.\n" }
  "One tag in {one_in.with_commas()} doesn't fall silent.\n"
}

fn counted(count: Int, noun: Str) -> Text { count.with_noun(noun, "{noun}s") }

// A table with a row for each flock size, and a column for each scheme.
fn section(title: Str, results: Comparison, cell: fn(Tally) -> Text) -> Text {
  var rows: List<List<Text>> = [["sheep"] + results.plan.schemes.map(scheme => "{scheme}")]
  for tried in results.by_size {
    rows.push(["{tried.flock_size}"] + tried.tallies.map(tally => cell(tally)))
  }

  "{title}\n{aligned_right(rows)}"
}

// The bars share one scale, so each column draws its scheme's rise and collapse.
fn heard_section(results: Comparison) -> Text {
  most = results.by_size.flat_map(tried => tried.tallies.map(tally => tally.heard)).max() else 0
  section(
    "Sheep heard, on average",
    results,
    tally => "{heard_cell(tally)} {bar(tally.heard, most)}",
  )
}

fn summary(results: Comparison) -> Text {
  var rows: List<List<Text>> = [["scheme", "mean copies", "most heard", "99% heard up to"]]
  for column, scheme in results.plan.schemes {
    best =
      results.by_size.max_by(tried => tried.tallies[column].heard) else panic("no flock was tried")
    rows.push([
      "{scheme}",
      scheme.mean_copies().to_fixed(2),
      "{heard_cell(best.tallies[column])} of {best.flock_size}",
      if capacity(results.by_size, column) is some(size) { "{size}" } else { "none" },
    ])
  }

  "Among the flocks that were tried\n{aligned_right(rows)}"
}

// Returns the size up to which one scheme hears 99% of every flock that was tried.
fn capacity(by_size: [SizeTallies], column: Size) -> FlockSize? {
  require every tried in by_size { column < tried.tallies.size }

  // It's a size that was tried, and no flock up to it falls short.
  claim if result is some(size) {
    (any tried in by_size { tried.flock_size == size }) and is_heard_up_to(by_size, column, size)
  }

  // That's true of no larger size that was tried, or of any if there's no result.
  claim every tried in by_size {
    if is_heard_up_to(by_size, column, tried.flock_size) {
      result is some(size) and tried.flock_size <= size
    }
  }

  falling_short = by_size.filter(tried => not is_nearly_all_heard(tried.tallies[column]))
  sizes = by_size.map(tried => tried.flock_size)
  first_short = falling_short.map(tried => tried.flock_size).min() else return sizes.max()
  sizes.filter(size => size < first_short).max()
}

spec fn is_heard_up_to(by_size: [SizeTallies], column: Size, size: Int) -> Bool {
  require every tried in by_size { column < tried.tallies.size }

  every tried in by_size {
    if tried.flock_size <= size { is_nearly_all_heard(tried.tallies[column]) }
  }
}

fn is_nearly_all_heard(tally: Tally) -> Bool {
  claim if tally.heard >= 0 {
    result == (100 * tally.heard >= 99 * (tally.heard + tally.missed))
  }

  tally.missed <= tally.heard / 99
}

fn aligned_right(rows: [List<Text>]) -> Text {
  aligned = unicode.format_table(rows, List.filled(rows[0].size, unicode.Align.right))
  aligned.lines().map(line => "{line.trim_end()}\n").join("")
}

fn heard_cell(tally: Tally) -> Text { with_one_place(heard_tenths(tally)) }

// This rounds down, so that it only equals the flock's size if no sheep was ever missed.
fn heard_tenths(tally: Tally) -> i128 {
  claim if tally.stampedes > 0 and tally.heard >= 0 {
    is_rounded_down(result, 10 * tally.heard, tally.stampedes)
  }

  claim every size: FlockSize {
    if tally.stampedes > 0
        and tally.heard >= 0
        and tally.missed >= 0
        and tally.heard + tally.missed == size * tally.stampedes {
      result <= 10 * size and (result == 10 * size) == (tally.missed == 0)
    }
  }

  i128(tally.heard) * 10 / tally.stampedes
}

fn missed_cell(tally: Tally) -> Text {
  if tally.missed == 0 { return "none" }
  mean = F64(tally.missed) / F64(tally.stampedes)
  if mean < 0.01 { "<0.01" } else { mean.to_fixed(2) }
}

fn complete_cell(tally: Tally) -> Text { "{with_one_place(complete_per_thousand(tally))}%" }

// This rounds down too, so 100.0% means every one.
fn complete_per_thousand(tally: Tally) -> i128 {
  claim if 0 <= tally.complete <= tally.stampedes {
    result <= 1000 and (result == 1000) == (tally.complete == tally.stampedes)
  }

  claim if tally.stampedes > 0 and tally.complete >= 0 {
    is_rounded_down(result, 1000 * tally.complete, tally.stampedes)
  }

  i128(tally.complete) * 1000 / tally.stampedes
}

// The figure is never above the true mean, and is less than one below it.
spec fn is_rounded_down(figure: Int, total: Int, stampedes: Int) -> Bool {
  figure * stampedes <= total < (figure + 1) * stampedes
}

fn with_one_place(tenths: i128) -> Text { "{tenths / 10}.{tenths % 10}" }

fn cost_cell(total: Int, heard: Int) -> Text {
  if heard == 0 { return "-" }
  hundredths = cost_hundredths(total, heard)
  "{hundredths / 100}.{hundredths / 10 % 10}{hundredths % 10}"
}

// This rounds up, so that a cost is never understated, and only shows as 0.00 if there was none.
fn cost_hundredths(total: Int, heard: Int) -> i128 {
  require total >= 0, heard > 0
  claim (result - 1) * heard < 100 * total <= result * heard
  claim (result == 0) == (total == 0)

  (i128(total) * 100 + heard - 1) / heard
}

const bar_width = 6
const partial_blocks: List<Text> = ["", "▏", "▎", "▍", "▌", "▋", "▊", "▉"]

fn bar(amount: Int, most: Int) -> Text {
  require 0 <= amount <= most

  eighths = if most == 0 { 0 } else { Int(i128(amount) * 8 * bar_width / most) }
  "█".repeat(eighths / 8)
    + partial_blocks[eighths % 8]
    + " ".repeat(bar_width - eighths.ceil_div(8))
}
