// These tests run the real main on a simulated machine.
import server/scenarios { CommandResult, run_command }

fn with_tool(scene: fn()) { scenarios.run(main, autostart: false, scene) }

test "a bad option is refused before anything runs" with scenarios {
  (arguments, complaint) = each(
    ("compare --slots 0", "--slots"),
    ("compare --slots 67108864", "--slots"),
    ("compare --sheep 0", "--sheep"),
    ("compare --runs 0", "--runs"),
    ("compare --tries 0", "--tries"),
    ("compare --seed -1", "--seed"),
    ("compare --scheme 2:0", "--scheme"),
    ("compare --scheme 2:9,8:1 --slots 7", "more copies than there are slots"),
  )
  with_tool(() => {
    result = run_command(arguments)
    expect result.exit_code == 2 and result.stdout == "" and result.stderr.contains(complaint)
  })
}

// In two slots, one sheep is always heard. Two that each send two copies are always tangled.
test "a comparison whose answers are certain" with scenarios {
  with_tool(() => {
    report_text = run_command("compare --slots 2 --scheme 2 --sheep 1,2 --runs 3").stdout
    expect report_text.contains("Sheep missed, on average\nsheep     2\n    1  none\n    2  2.00\n")
  })
}

test "the usual schemes are those that fit the frame" with scenarios {
  with_tool(() => {
    expect run_command("compare --slots 3 --runs 1").stdout
      .lines()
      .any(line => line.words().list() == ["sheep", "1", "2", "3"])
  })
}

test "a seed repeats its report, and another seed has other flocks" with scenarios {
  with_tool(() => {
    first = run_command("compare --slots 20 --runs 5 --seed 1")
    expect run_command("compare --slots 20 --runs 5 --seed 1") == first
    other = run_command("compare --slots 20 --runs 5 --seed 2")
    expect other.stdout.lines()[1..] != first.stdout.lines()[1..]
  })
}

test "each option reaches the simulation" with scenarios {
  reader = stampede.Reader { scheme: scheme.named("3"), slot_count: 11, tries: 2 }
  tally = reader.measure(12, 30, 9)
  with_tool(() => {
    result = run_command(
      "compare --csv --scheme 1 --scheme 3 --sheep 4,12 --slots 11 --tries 2 --runs 30 --seed 9"
    )
    expect result.stdout.lines().size == 5
    expect result.stdout.ends_with(
      "\n3,12,11,2,30,{tally.heard},{tally.missed},{tally.complete},{tally.frames}\n"
    )
  })
}
