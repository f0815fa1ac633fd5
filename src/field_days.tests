// Plays whole days in the field, and compares the survey with a model that knows where the tripod
// really stood. The model follows the spec's words, and does no geometry.
import ./field { Tripod, at, is_at, marker_a, marker_b, marker_c, site_markers }
import ./geometry { Metres, Position }
import ./survey { Survey }

// A hasty move is `moved` and then `stayed`, with the tripod left alone.
type Step = sight_a | sight_b | sight_c | point | knock | announced_move | hasty_move | restart

fn Step.ends_a_check(self) -> Bool { self is :point | :announced_move | :hasty_move | :restart }

// Counts the times that the tripod has shifted, up to and including this step.
fn stand_at(steps: [Step], index: Int) -> Int {
  steps[..index + 1].count(step => step is :knock | :announced_move)
}

fn tripod_at(steps: [Step], index: Int) -> Tripod {
  stand = stand_at(steps, index)
  Tripod { station: at(1020, 2010, 3402 + Metres.units(2000 * stand)), zero: F64(7 * stand) }
}

fn ground_at(index: Int) -> Position { at(Metres(1001 + index), 2031.5, 3400) }

// This step completes a round of two or more markers, each last seen from where the tripod is now.
fn is_check(steps: [Step], index: Int) -> Bool {
  if steps[index] is not :sight_a | :sight_b | :sight_c { return false }
  var seen = Set<Step>()
  for earlier in reverse 0..index + 1 {
    step = steps[earlier]
    if step.ends_a_check() { break }
    if step is :knock or seen.has(step) { continue }
    if stand_at(steps, earlier) != stand_at(steps, index) { return false }
    seen.add(step)
  }

  seen.size >= 2
}

// The check that passed at this step goes on, and the first marker to be seen after a knock is new
// to it. Nothing tells that from a marker that was out of place all along.
fn is_spoiled(steps: [Step], index: Int) -> Bool {
  start = steps[..index].find_last_where(step => step.ends_a_check()) else 0
  for later in index + 1..steps.size {
    step = steps[later]
    if step.ends_a_check() { break }
    if step is not :knock and stand_at(steps, later) != stand_at(steps, index) {
      return not steps[start..later].has(step)
    }
  }

  false
}

fn should_be_confirmed(steps: [Step], index: Int) -> Bool {
  var has_before = false
  for other in 0..steps.size {
    if stand_at(steps, other) != stand_at(steps, index) or not is_check(steps, other) { continue }
    if other > index { return has_before and not is_spoiled(steps, other) }
    if not steps[other..index].has(:restart) { has_before = true }
  }

  false
}

fn play(steps: [Step]) {
  var played = Survey.new(0.02)
  for event in site_markers() { _ = played.apply(event) }
  for index, step in steps {
    tripod = tripod_at(steps, index)
    if step is :hasty_move { _ = played.apply(:moved) }
    _ = played.apply(match step {
      :sight_a => tripod.check("A", marker_a)
      :sight_b => tripod.check("B", marker_b)
      :sight_c => tripod.check("C", marker_c)
      :point => tripod.point("P{index}", ground_at(index))
      :announced_move => :moved
      :hasty_move => :stayed
      :restart => :restart
      :knock => continue
    })
  }

  for index, step in steps {
    if step is not :point { continue }
    name = "P{index}"
    expect played.awaiting.has(name) != played.settled.has(name)
    if should_be_confirmed(steps, index) {
      expect is_at(played.position_of(name), ground_at(index))
    } else {
      expect played.position_of(name) is none
    }
  }
}

test "a generated day confirms just the points that it should, each in its true place" (
  steps: List<Step>,
) {
  play(steps)
}

test "so does every way to spend four steps between a point and the last check" {
  middle = [each(Step.all), each(Step.all), each(Step.all), each(Step.all)]
  play([Step.sight_a, :sight_b, :point] + middle + [:sight_b, :sight_c])
}
