// Rules about several events in a row. Nothing calls these functions: their claims are the point.
part of survey

// One marker out of place costs a waiting point, however many markers the next check has and in
// whatever order they come.
pub fn fails_in_any_order(
  take survey: Survey,
  point: Text,
  check: [Sighting],
  out: Size,
) -> ProofOnly<Bool> {
  proved require survey.awaiting.has(point) and survey.round.sightings.is_empty()
  proved require every i in 0..check.size {
    every j in 0..i { check[i].name != check[j].name }
  }

  proved require out < check.size and survey.shows_a_move(:check(check[out]))
  claim result

  for index, sighting in check {
    invariant every name: Text { survey.markers.get(name) == (old survey).markers.get(name) }
    invariant every seen in survey.round.sightings {
      any i in 0..index { check[i].name == seen.marker }
    }

    invariant survey.is_to_measure_again(point)
      or (index <= out
        and (old survey).standing.setup() is some(setup)
        and survey.is_at_stake(point, setup))

    _ = survey.apply(:check(sighting))
  }

  proof_only(survey.is_to_measure_again(point))
}

// A `moved` that's taken back costs no waiting point and changes no other, whatever comes between
// but a sighting. The setup is the same, and is ready for points just if it was, with no restart.
pub fn costs_nothing(take survey: Survey, between: [Event]) -> ProofOnly<Bool> {
  proved require survey.departure is none
  proved require every event in between { event is not :check(_) | :point(_) | :stayed }
  claim result

  spec was = survey
  _ = survey.apply(:moved)
  for index, event in between {
    invariant survey.departure is some(left)
      and identical(left.awaiting, was.awaiting)
      and identical(left.standing.setup(), was.standing.setup())
      and (left.standing is :checked(_))
        == (was.standing is :checked(_) and every i in 0..index { between[i] is not :restart })

    invariant every name, point in was.settled { identical(survey.settled.get(name), point) }

    _ = survey.apply(event)
  }

  _ = survey.apply(:stayed)
  proof_only(
    identical(survey.awaiting, was.awaiting)
      and (every name, point in was.settled { identical(survey.settled.get(name), point) })
      and identical(survey.standing.setup(), was.standing.setup())
      and (survey.standing is :checked(_))
        == (was.standing is :checked(_) and every event in between { event is not :restart })
  )
}
