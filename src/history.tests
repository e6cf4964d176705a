// The generated passes in pass.tests are replayed too.
import ./board { Patience }
import ./fixtures { county_of, minute }
import ./journal { Event, Limits }
import ./pass { Settings }

const town = county_of("road Elm Yard Mill 500 1")

const limits = Limits.from_settings(Settings {
  stretch: 3000,
  patience: Patience { silence: 10m, wait: 20m },
  give_up: 30m,
})

// Each event comes with its orders, a minute after the last.
fn replayed(events: [(Event, Str)]) -> History {
  var entries: List<Entry> = [Entry { at: minute(0), event: :began("town", limits) }]
  for (event, orders) in events {
    entries.push(Entry { at: minute(entries.size), event, orders })
  }

  replay(town, "town", entries)
}

const ada_sets_out: (Event, Str) =
  (:heard("Ada ready Yard 50"), "Ada job from Yard: plow Elm to Mill\n")

test "the jobs are those on record, even if the planner would choose others" {
  history = replayed([
    (:heard("Ada ready Yard 500"), "Ada job from Yard: drive Elm to Mill, plow Elm to Yard\n"),
  ])
  expect history.pass.board.trucks.items[0].steps is [:drive(_), :plow(_)]
  expect history.last_time == minute(1)
}

test "a journal has to begin a pass on the same map" {
  expect replay(town, "town", []) fails :no_entries
  expect replay(town, "town", [Entry { at: minute(0), event: :woke }]) fails :impossible
  expect replay(town, "city", [
    Entry { at: minute(0), event: :began("town", limits) },
  ]) fails :other_map
}

test "an entry that would break a rule is refused" {
  bad: (Event, Str) = each(
    (:heard("Bo ready Yard 500"), "Bo job from Yard: plow Elm to Mill\n"),
    (:heard("Bo ready Mill 49"), "Bo job from Mill: plow Elm to Yard\n"),
    (:heard("Bo ready Yard 500"), "Bo job from Yard: plow Elm to Yard\n"),
    (:heard("Bo ready Yard 500"), "Bo go Elm to Mill with Ada\n"),
    (:heard("Ada down"), ""),
    (:heard("Zed ping"), ""),
    (:heard("office send Ada Elm to Yard"), ""),
    (:heard("office send Ada Elm to Yard"), "Ada then from Mill: plow Elm to Yard\n"),
    (:heard("office send Bo Elm to Yard"), "Bo job from Mill: plow Elm to Yard\n"),
    (:ended(:all_cleared), ""),
    (:ended(:stalled), ""),
    (:began("town", limits), ""),
  )

  expect replayed([ada_sets_out]).pass.board.has_jobs()
  expect replayed([ada_sets_out, bad]) fails :impossible
}

test "nothing is heard between an ending and a resume" {
  expect replayed([(:ended(:interrupted), ""), ada_sets_out]) fails :impossible
  expect replayed([(:ended(:interrupted), ""), (:resumed(limits), ""), ada_sets_out]).pass.board
    .has_jobs()
}
