import ./quest { Quest }
import ./visitor { on_arrival }

fn first_chains_riddle(solved: quest.Count) -> Riddle {
  Quest(842, solved).current() else panic("the chain is finished")
}

test "a figure that shines out through the door or a window isn't said to be on the wall" {
  (solved, day, minute, words) = each(
    (4, 109, 6 * 60 + 37, "The violet crown slips out through an opening in the west wall."),
    (6, 138, 19 * 60 + 10, "The silver moon slips out through an opening in the east wall."),
  )
  expect whereabouts(first_chains_riddle(solved), Time { day, minute }, on_arrival) == words
}
