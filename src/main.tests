// These tests run the real main on a simulated machine.
import server/scenarios { run_command }

test "it prints what each species needs" with scenarios {
  scenarios.run(main, autostart: false, () => {
    expect run_command("").stdout.contains("starling    37-51     4-7 cm    +2 cm   3 springs  4")
  })
}
