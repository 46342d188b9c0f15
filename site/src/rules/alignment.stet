// When a figure's light marks a stone, and the riddles that are made of those times.
import ./calendar { Time }
import ./clues { Clue }
import ./glass { Figure }
import ./ivy
import ./light
import ./obstruction { is_unobstructed }
import ./polygon
import ./rivals { has_rival, rules_out_the_rest }
import ./stones { Stone }

// The stone that a figure's heart is resting on.
pub fn stone_under(figure: Figure, time: Time) -> Stone? {
  :lands(hit) = light.fate(figure, time) else return none
  stones.struck_by(hit)
}

pub data Alignment { figure: Figure, stone: Stone, time: Time }

// Only this file can make a riddle, so there's none anywhere that hasn't been checked.
pub type Riddle {
  pub readonly figure: Figure,
  pub readonly stone: Stone,
  pub readonly time: Time,
  pub readonly clue: Clue,
}
  claim is_unobstructed(@figure, @stone, @time)
  // These hold the check itself to account, so that it can't stop looking at the stone or the ivy.
  claim stone_under(@figure, @time) == @stone
  claim every leaf in ivy.vine_on(@figure).leaves_on(@time.day) {
    polygon.overlap(leaf, glass.figure_bounds) is none
  }
  // The builder's time fits the verse, and from the hare on, no other stone ever does.
  claim @clue.allows(@stone, @time)
  claim @figure is :bird | :fish or rules_out_the_rest(@figure, @stone, @clue)

pub fn Riddle.checked(alignment: Alignment) -> Riddle? {
  Alignment { figure, stone, time } = alignment
  if not is_unobstructed(figure, stone, time) { return none }
  Riddle { figure, stone, time, clue: try clue_for(figure, stone, time) }
}

// The bird and the fish teach the game. Their riddles differ from the rest in the two ways that
// follow, and other files go by those.
fn is_lesson(figure: Figure) -> Bool { figure is :bird | :fish }

// A lesson's verse names its stone. From the hare on, she has to find it.
pub fn Riddle.stone_in_verse(self) -> Stone? {
  if is_lesson(@figure) { @stone } else { none }
}

// What a moment has to fit. In a lesson any moment will do, and the clue only words the verse.
pub fn Riddle.binding_clue(self) -> Clue? {
  if is_lesson(@figure) { none } else { @clue }
}

// Whether the figure is on its stone at a moment that fits.
pub fn Riddle.is_answered_at(self, time: Time) -> Bool {
  if stone_under(@figure, time) != @stone { return false }
  clue = @binding_clue() else return true
  clue.allows(@stone, time)
}

// The loosest clue that leaves no doubt about the stone.
fn clue_for(figure: Figure, stone: Stone, time: Time) -> Clue? {
  claim if result is some(clue) { clue.allows(stone, time) }
  claim if result is some(clue) {
    figure is :bird | :fish or rules_out_the_rest(figure, stone, clue)
  }

  feast = try calendar.feast_on(time.day)
  loosest = clues.least(figure, feast, time.minute)
  if is_lesson(figure) { return loosest }
  clues.ever_closer(loosest, stone, feast, time.minute)
    .first_where(clue => not has_rival(figure, stone, clue))
}
