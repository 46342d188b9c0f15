import ./dates { day_of }

// It buds on 1 May, and has leaves from the next day.
test "the ivy is in leaf from May to October, and bare from November to April" {
  day = each(0..365)
  is_bare = day <= day_of("1 May") or day >= day_of("1 November")
  expect Figure.all.all(figure => vine_on(figure).leaves_on(day).is_empty() == is_bare)
}

test "in high summer it hides the fish and the hare, and touches no other figure" {
  day = each(day_of("10 June")..=day_of("20 September"))
  expect Figure.all.filter(figure => hides(figure, day)) == [:fish, :hare]
  expect Figure.all.filter(figure => not is_clear_of(figure, day)) == [:fish, :hare]
}

test "leaves come out a few at a time, and fall the same way" {
  days = ["6 May", "16 May", "10 June", "13 October", "28 October"].map(date => day_of(date))
  counts = days.map(day => vine_on(:hare).leaves_on(day).size)
  expect 0 < counts[0] < counts[1] < counts[2]
  expect counts[2] > counts[3] > counts[4] > 0
}
