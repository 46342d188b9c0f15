import ./alignment { Alignment }
import ./calendar { Time }
import ./stones { Stone }

fn riddle(figure: Figure, stone: Stone, day: Int, minute: Int) -> Riddle {
  Riddle.checked(Alignment { figure, stone, time: Time { day, minute } }) else panic("obstructed")
}

test "the first verse gives the feast and the hour" {
  first = riddle(:bird, :second_step, 83, 14 * 60 + 55)
  expect verse(first) == [
    "On Lady Day, about Nones,",
    "the red bird leaves her window",
    "and alights on the spiral on the second step.",
  ]
  expect gloss(first) == "Lady Day is 25 March. Nones is rung at 15:00."
}

test "later verses give less" {
  expect verse(riddle(:key, :north_wall, 354, 670))[0] == "In December, an hour before Sext,"
  expect verse(riddle(:crown, :floor_middle, 212, 419))[0] == "In August, as the sun climbs,"
  expect verse(riddle(:hare, :floor_by_door, 83, 727))[0]
    == "On Lady Day, with the sun at its height,"
  last = riddle(:moon, :east_wall, 174, 18 * 60 + 26)
  expect verse(last)[0] == "On a day in summer, as the sun sinks," and gloss(last) == ""
}

test "every verse names its own figure and stone, and no other" {
  for posed in alignment.survey().filter_map(found => Riddle.checked(found)) {
    words = verse(posed).join(" ")
    expect Figure.all.filter(figure => words.contains(figure.name)) == [posed.figure]
    expect Stone.all.filter(stone => words.contains(stone.title())) == [posed.stone]
  }
}

expect bell_words(9 * 60 + 29) == "about Terce"
expect bell_words(9 * 60 + 30) == "an hour past Terce"
expect bell_words(10 * 60 + 30) == "an hour before Sext"
expect bell_words(23 * 60 + 45) == "about Matins"
