// The lines that `record` reads: those that it refuses, and their encodings.
import server/scenarios { CommandResult, run_command }
import ./site { check_a_and_b, markers, record_lines, with_job, with_new_job }

test "a line that's turned down is named, and the rest are saved" with scenarios {
  with_job(() => {
    result = record_lines("point P 400 90 10 1.5\n\nmarker A 1 2 3\nmoved\npoint P 1 90 10 1.5")
    expect result.exit_code == 1 and result.stderr == """
      line 1 wasn't saved: an angle is from 0 to 360 degrees, written as 12.5125 or 12:30:45
      line 3 wasn't saved: there's already a marker of that name, so use `correct` to change it
      line 5 wasn't saved: the input ended in the middle of the line

      """
    expect result.stdout.lines()[1..]
      == ["saved 8: 1 point to measure again. Sight two markers to solve a setup."]
  })
}

test "a point with a space in its name or its prism's height is refused, and saves nothing"
    with scenarios {
  line = each("point muro 3 180 90 10 1.5\n", "point muro3 180 90 10 1 5\n")
  with_job(() => {
    result = record_lines(check_a_and_b + line + check_a_and_b)
    expect run_command("site export out").stdout == "1 confirmed, 0 to measure again\n"
    expect result.exit_code == 1 and result.stdout.lines().size == 5
    expect result.stderr.starts_with("line 3 wasn't saved: ") and result.stderr.contains("note")
  })
}

test "only a point's note is refused for beginning with a number, and `3rd` and `#3` aren't numbers"
    with scenarios {
  with_new_job(() => {
    result = record_lines("""
      marker A 100 230 50
      marker B 140 200 50
      check A 0 90 30 1.5
      check B 90 90 40 1.5
      point muro 3 180 90 10 1.5
      point muro3 180 90 10 1 5
      point muro3 180 90 10 1 .5 top
      point muro3 180 90 10 1.5 -2
      point muro3 180 90 10 1.5 3rd course
      point 1 270 90 5 1.5 #3
      check A 0 90 30 1.5 2
      check B 90 90 40 1.5

      """)
    expect result.exit_code == 1 and result.stdout == """
      saved 1: Enter at least two known markers, or `help`.
      saved 2: A is a marker.
      saved 3: B is a marker.
      saved 4: A is sighted. Sight another marker, well apart from it.
      saved 5: Solved setup 1 at E 100.0000 N 200.0000 H 51.5000. Measure points.
      saved 6: muro3 is awaiting a check.
      saved 7: 1 is awaiting a check.
      saved 8: A fits setup 1, off by 0.0 mm. Sight another.
      saved 9: The instrument hasn't moved. 2 points confirmed. Setup 1 continues.

      """
    expect result.stderr.lines().map(line => line.contains("note")) == [true, true, true, true]
  })
}

fn latin_1(text: Str) -> List<u8> { text.char_list().map(char => u8(Int(char))) }

test "a point whose note is in Latin-1 is saved and exported" with scenarios {
  with_job(() => {
    lines = "{check_a_and_b}point wall 180 90 10 1.5 andén 3\n{check_a_and_b}"
    expect record_lines(latin_1(lines)).exit_code == 0
    expect run_command("site export out").stdout == "1 confirmed, 0 to measure again\n"
    expect scenarios.read_file("out/confirmed.csv") == """
      point,east,north,height,note,setup,record
      wall,100.0000,190.0000,50.0000,and\\xE9n 3,1,10

      """
  })
}

test "a marker that's out of place fails its check, though its note is in Latin-1" with scenarios {
  with_job(() => {
    lines = "marker C 100 170 50\ncheck C 180 90 30.5 1.5 peña\n{check_a_and_b}"
    expect record_lines(latin_1(lines)).stdout.lines()[2]
      == "saved 9: C doesn't fit setup 1, off by 500.0 mm. 1 point to measure again. Sight another."
    expect run_command("site export out").stdout == "0 confirmed, 1 to measure again\n"
  })
}

test "files that each begin with a byte-order mark can be joined" with scenarios {
  second_file = "\u{feff}# the second file\n\u{feff}marker C 100 170 50\n"
  with_new_job(() => {
    expect record_lines("\u{feff}" + markers + second_file) == CommandResult {
      stdout: """
        saved 1: Enter at least two known markers, or `help`.
        saved 2: A is a marker.
        saved 3: B is a marker.
        saved 4: C is a marker.

        """,
    }
  })
}

test "a control character is still refused after a byte-order mark" with scenarios {
  with_job(() => {
    result = record_lines("\u{feff}point stair 270 90 5 1.5 top\u{1e}moved\n")
    expect result.exit_code == 1
      and result.stderr == "line 1 wasn't saved: a note can't have control characters\n"
      and not result.stdout.contains("saved 8")
  })
}
