// The site and the jobs that this folder's tests start from. Each other file here has one subject,
// and runs the real main on a simulated machine.
import server/scenarios { CommandResult, run_command }
import ../main

// The readings are simple enough to follow by hand. The instrument stands level with the prisms at
// E 100 N 200, with A 30 m to the north and B 40 m to the east, and its zero faces north.
pub const markers = "marker A 100 230 50\nmarker B 140 200 50\n"
pub const check_a_and_b = "check A 0 90 30 1.5\ncheck B 90 90 40 1.5\n"
pub const wall = "point wall 180 90 10 1.5 top course\n"

// The tripod has twisted, but so little that both markers still fit.
pub const twisted_check = "check A 0.02 90 30 1.5\ncheck B 90.02 90 40 1.5\n"

pub fn record_lines(input: [u8]) -> CommandResult { run_command("site record", input: input) }

// Runs a scene on a machine that has no job.
pub fn with_empty_disk(scene: fn()) { scenarios.run(main.main, autostart: false, scene) }

// Runs a scene on a job that has no records yet, in the folder `site`.
pub fn with_new_job(scene: fn()) {
  with_empty_disk(() => {
    expect run_command("site init") == CommandResult {}
    scene()
  })
}

// Runs a scene on a job that has its markers and its first setup, with the wall awaiting a check.
pub fn with_job(scene: fn()) {
  with_new_job(() => {
    expect record_lines(markers + check_a_and_b + wall) == CommandResult {
      stdout: """
        saved 1: Enter at least two known markers, or `help`.
        saved 2: A is a marker.
        saved 3: B is a marker.
        saved 4: A is sighted. Sight another marker, well apart from it.
        saved 5: Solved setup 1 at E 100.0000 N 200.0000 H 51.5000. Measure points.
        saved 6: wall is awaiting a check.
        1 point awaiting a check.

        """,
    }

    scene()
  })
}

// The wall is confirmed from the first setup and promoted. A second setup, which stands at
// E 100 N 210, is solved from it and A, and confirms the stair.
pub fn with_traverse(scene: fn()) {
  round = "check A 0 90 20 1.5\ncheck wall 180 90 20 1.5\n"
  with_job(() => {
    second_setup = "promote wall\nmoved\n{round}point stair 270 90 5 1.5\n{round}"
    expect record_lines(check_a_and_b + second_setup).exit_code == 0
    scene()
  })
}

// At the canal the tolerance is 5 mm. The wall is confirmed, and then the stair's check fails. The
// scene is given that run's result.
pub fn at_canal(scene: fn(CommandResult)) {
  with_empty_disk(() => {
    expect run_command("site init --tolerance 0.005") == CommandResult {}
    first_run = record_lines("""
      marker A 100 230 50
      marker B 140 200 50
      marker C 100 170 50
      check A 0:00:00 90:00:00 30 1.5
      check B 270 270 40 1.5
      check C 180 90 30 1.5
      point wall 180 90 10 1.5
      check c 180 90 30 1.5
      check A 0 90 30.005 1.5
      check A 0 90 30 1.5
      check B 90 90 40 1.5
      point stair 270 90 5 1.5
      check A 0 90 30.0051 1.5

      """)
    scene(first_run)
  })
}
