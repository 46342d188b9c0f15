import ./quest { Quest }
import ./visitor { on_arrival }

fn first_chains_riddle(solved: quest.Count) -> Riddle {
  Quest(842, solved).current() else panic("the chain is finished")
}

test "a figure that shines out through the door or a window isn't said to be on the wall" {
  (solved, day, minute) = each(
    (4, 109, 6 * 60 + 37),   // The crown goes out at the door.
    (6, 138, 19 * 60 + 10),  // The moon goes out through the east window.
  )
  words = whereabouts(first_chains_riddle(solved), Time { day, minute }, on_arrival)
  expect not words.contains("is on the")
}
