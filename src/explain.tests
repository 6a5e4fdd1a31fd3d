import ./helpers { new_world, short_season }
import ./times { day, hour }

fn in_river(attempt: Size, time: Seconds, cause: Cause) -> Trouble {
  task =
    trouble.Task.step(3 * hour, Map.of_pairs([("rain", "70")]), Map.of_pairs([("storage", "5")]))
  Trouble { attempt, model: "river", time, task, cause }
}

const rain_to_river = `{ "from": "atmosphere", "field": "rain", "to": "river" }`

test "the report leads with the earliest trouble, whichever attempt met it" {
  troubles = [
    in_river(4, 3 * day, :rejected(:impossible("runoff", "NaN", "a whole number from 0 to 9"))),
    in_river(5, 2 * day + hour, :killed(11)),
    Trouble { attempt: 6, model: "ocean", time: 4 * day, task: :save, cause: :hung("10s") },
  ]
  expect giving_up(short_season(), troubles, 2 * day, ["solver diverged"]) == """
    Gave up after 3 failed attempts.

    The trouble began with river, in the step from 2d1h to 2d4h: it was killed by signal 11.
      It was given rain=70 by atmosphere.
      Before that step it had storage=5.
      Its memory is limited to 256M.
      Its log ends:
        solver diverged

    Attempt 4: river, in the step from 3d to 3d3h: runoff was NaN, and must be a whole number from 0 to 9.
    Attempt 5: river, in the step from 2d1h to 2d4h: it was killed by signal 11.
    Attempt 6: ocean, saving the checkpoint at 4d: it didn't reply within 10s.

    The results are sound up to 2d, and another run goes on from there.

    """
}

test "of two troubles at the same time, it's the first that was met" {
  expect origin([
    in_river(1, 2 * day, :exited(1)),
    in_river(2, day, :exited(1)),
    in_river(3, day, :exited(1)),
  ]).attempt == 2
}

test "the report says when a budget last balanced, if that's where the trouble began" {
  leak = in_river(1, 2 * day, :unbalanced(-4, 3, day))
  later_leak = in_river(2, 3 * day, :unbalanced(5, 3, 2 * day))
  expect giving_up(short_season(), [later_leak, leak], 0, []).contains("""
    in the step from 2d to 2d3h: its water budget was off by -4, and its tolerance is 3.
      It was given rain=70 by atmosphere.
      Before that step it had storage=5.
      Its budget last balanced at 1d.
    """)
  expect not giving_up(short_season(), [leak, in_river(2, day, :exited(1))], 0, [])
    .contains("balanced")
}

test "the summary accounts for all the water" {
  var world = World { ..new_world(), time: day }
  world.channels["atmosphere.rain"].send(0, 10, 100)
  _ = world.channels["atmosphere.rain"].receive(4)
  expect finishing(short_season(), world) == """
    Finished at 1d.
    atmosphere.rain: 100 sent, 40 received, 60 still on its way
    river.runoff: 0 sent, 0 received

    """
}

test "an output with several receivers has a line for each, in the models' order" {
  to_river = rain_to_river.replace(" }", `, "share": 3 }`)
  to_ocean = to_river.replace("river", "ocean")
  plan = short_season([(rain_to_river, "{to_ocean}, {to_river}")])
  expect finishing(plan, new_world(plan)) == """
    Finished at 0s.
    atmosphere.rain to river: 0 sent, 0 received
    atmosphere.rain to ocean: 0 sent, 0 received
    river.runoff: 0 sent, 0 received

    """
}

test "a lone receiver's share makes no difference to the summary" {
  plan = short_season([(rain_to_river, rain_to_river.replace(" }", `, "share": 7 }`))])
  expect finishing(plan, new_world(plan)) == finishing(short_season(), new_world())
}
