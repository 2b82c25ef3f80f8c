// stampede [compare | watch] simulates a flock's ear tags all transmitting at once, and reports how
// many a reader would hear.
import cli
import io
import ./comparison { Plan }
import ./flock { Flock, FlockSize }
import ./flock_sizes { FlockSizes }
import ./report
import ./scatter { SlotCount }
import ./scheme { Scheme }
import ./setup { Count, OneIn, Setup, Spread, Stream }
import ./watch

// Simulates reading a rushing flock's ear tags. With no command, it runs compare.
data Options { command: Command? }

type Command =
  | compare(Compare)  // compare repetition schemes as crowding grows
  | watch(Watch)      // follow the receiver through one stampede

data Compare {
  // copies to send, as in 3 or 2:50,3:28,8:22 (default: five well-known schemes)
  schemes: List<Scheme>,
  sheep: FlockSizes?,  // flock sizes, as in 500,800..900:25 (default: 10% to 120% of the slots)
  slots: SlotCount = 1000,  // slots in a frame
  tries: Count = 1,  // frames that a sheep gets before it's missed
  spread: Spread?,  // frames over which a flock arrives (default: 1)
  backoff: Bool,  // after a jam, call the tags a group at a time
  chatty: OneIn?,  // one tag in N goes on sending after it's heard (default: none does)
  runs: Count = 2000,  // stampedes for each scheme and flock size
  seed: u64 = 1,  // chooses the flocks
  csv: Bool,  // print exact totals as CSV, in place of the tables
}
  where schemes.all(each => each.most_copies() <= slots),
    "a scheme has more copies than there are slots"

data Watch {
  scheme: Scheme?,        // copies to send, as in 3 or 2:50,3:28,8:22 (default: 2)
  sheep: FlockSize = 12,  // size of the flock
  slots: SlotCount = 16,  // slots in a frame
  tries: Count = 1,       // frames that a sheep gets before it's missed
  spread: Spread?,        // frames over which the flock arrives (default: 1)
  backoff: Bool,          // after a jam, call the tags a group at a time
  chatty: OneIn?,         // one tag in N goes on sending after it's heard (default: none does)
  seed: u64 = 1,          // chooses the flock
}
  where scheme_or_usual(scheme).most_copies() <= slots,
    "the scheme has more copies than there are slots"

fn scheme_or_usual(chosen: Scheme?) -> Scheme { chosen else scheme.named("2") }

// Any of these options makes a stream, even `--spread 1`.
fn stream_of(spread: Spread?, backs_off: Bool, chatty: OneIn?) -> Stream? {
  if spread is none and not backs_off and chatty is none { return none }
  Stream { spread: spread else 1, backs_off, chatty }
}

Options is cli.Cli { command as "COMMAND" }
Compare is cli.Cli { schemes as "--scheme SCHEME", sheep as "--sheep SIZES" }
Watch is cli.Cli { scheme as "--scheme SCHEME" }

fn Compare.plan(self) -> Plan {
  Plan {
    schemes: if @schemes.is_empty() { comparison.usual_schemes(@slots) } else { @schemes },
    flock_sizes: (@sheep else FlockSizes.usual(@slots)).sizes,
    slot_count: @slots,
    tries: @tries,
    stampedes: @runs,
    seed: @seed,
    stream: stream_of(@spread, @backoff, @chatty),
  }
}

fn Compare.report(self) -> Text {
  results = @plan().run()
  if @csv { report.csv_text(results) } else { report.text(results) }
}

fn Watch.setup(self) -> Setup {
  Setup {
    scheme: scheme_or_usual(@scheme),
    slot_count: @slots,
    tries: @tries,
    stream: stream_of(@spread, @backoff, @chatty),
  }
}

fn run(command: Command) {
  io.with_stdout(print => match command {
    :compare(options) => print(options.report())
    :watch(options) =>
      watch.narrate(options.setup(), Flock.draw(options.sheep, options.seed, 0), print)
  })
}

fn main() -> u8 {
  options = cli.read<Options>("stampede") catch e { return cli.report(e) }
  command = options.command else :compare(Compare {
    schemes: [],
    sheep: none,
    spread: none,
    backoff: false,
    chatty: none,
    csv: false,
  })

  run(command) catch e {
    return io.report(101, "stampede: the output is incomplete: {e}")
  }

  0
}
