import ./alignment { Riddle }
import ./dates { time_of }

// Every riddle that the chapel has, for other files' tests too.
pub fn all_riddles() -> List<Riddle> { all_alignments().filter_map(found => Riddle.checked(found)) }

fn riddle_for(figure: Figure, stone: Stone, feast: Feast) -> Riddle? {
  Riddle.checked(try alignment_on(feast, figure, stone))
}

test "the bird lands on the second step on the afternoon of Lady Day" {
  expect riddle_for(:bird, :second_step, :lady_day)?.time == time_of("25 March", "14:55")
  expect riddle_for(:bird, :second_step, :midsummer) is none
  expect stone_under(:bird, time_of("25 March", "14:30")) is none
}

test "the same sun makes a riddle in April, but not behind September's ivy" {
  expect riddle_for(:fish, :floor_southwest, :george) is not none
  expect riddle_for(:fish, :floor_southwest, :giles) is none
}

test "the bird on the altar makes no riddle, since the altar's top catches some of her" {
  expect alignment_on(:david, :bird, :altar) is not none
  expect riddle_for(:bird, :altar, :david) is none
}

test "every figure, and every stone but the altar's, is in some riddle" {
  riddles = all_riddles()
  expect Figure.all.filter(figure => not riddles.any(riddle => riddle.figure == figure)) == []
  expect Stone.all.filter(stone => not riddles.any(riddle => riddle.stone == stone)) == [:altar]
  expect riddles.size == 38
}

test "every riddle's alignment lasts long enough that the dial's steps can't skip it" {
  for riddle in all_riddles() {
    for minute in riddle.time.minute - 2..=riddle.time.minute + 2 {
      expect stone_under(riddle.figure, Time { ..riddle.time, minute }) == riddle.stone
    }

    // The hour dial's step is two minutes, so two in a row have to fit.
    expect riddle.is_answered_at(riddle.time)
    expect [-1, 1].any(shift => riddle.is_answered_at(Time {
      ..riddle.time,
      minute: riddle.time.minute + shift,
    }))
  }
}
