// A chain of seven riddles, and how far along it the visitor has come.
import random { Rng }
import ./alignment { Alignment, Riddle, stone_under }
import ./calendar { Time }
import ./ivy
import ./polygon
import ./space { spot }
import ./stones { Stone }
import ./sun
import ./survey
import ./visitor { Visitor }

pub const riddle_count = 7
pub type Count = Int where 0 <= it <= riddle_count

const alignments: List<Alignment> = survey.all_alignments()

pub type Quest { riddles: List<Riddle>, pub readonly solved: Count }
  claim @riddles.size == riddle_count
  claim share_nothing(@riddles)

spec fn share_nothing(riddles: [Riddle]) -> Bool {
  every later in 0..riddles.size {
    every earlier in 0..later {
      riddles[earlier].stone != riddles[later].stone
        and riddles[earlier].figure != riddles[later].figure
    }
  }
}

// The same seed always gives the same riddles, so a visit is saved as these two numbers.
pub fn Quest.new(seed: Int, solved: Count) -> Quest {
  claim result.solved == solved

  var luck = random.new(seed)
  for _ in 0..1000 {
    if draw_chain(edit luck) is some(riddles) { return Quest { riddles, solved } }
  }

  panic("the chapel has too few alignments to make a chain")
}

// Picks a riddle for each figure in turn, and gives up if two of them want the same stone.
fn draw_chain(edit luck: Rng) -> List<Riddle>? {
  claim if result is some(chain) { chain.size == riddle_count and share_nothing(chain) }

  var chain = List<Riddle>()
  for position in 0..riddle_count {
    riddle = try draw_riddle(position, edit luck)
    if not is_new_to(chain, riddle) { return none }
    chain.push(riddle)
  }

  chain
}

fn draw_riddle(position: Int, edit luck: Rng) -> Riddle? {
  var choices = alignments.filter(choice => suits(choice, position))
  luck.shuffle(edit choices)
  for choice in choices {
    if Riddle.checked(choice) is some(riddle) { return riddle }
  }

  none
}

// The figures come in the order of the builder's letter, which opens with the bird on a step.
fn suits(choice: Alignment, position: Int) -> Bool {
  Int(choice.figure) == position and (position > 0 or choice.stone.part == :steps)
}

fn is_new_to(chain: [Riddle], riddle: Riddle) -> Bool {
  chain.all(other => other.stone != riddle.stone and other.figure != riddle.figure)
}

// The riddle that's being asked. Those after it can't be read from outside this file.
pub fn Quest.current(self) -> Riddle? { @riddles.get(@solved) }

pub fn Quest.answered(self) -> List<Riddle> { @riddles[..@solved] }

pub fn Quest.is_open(self, stone: Stone) -> Bool {
  @riddles[..@solved].any(riddle => riddle.stone == stone)
}

// What's behind an open stone: the riddle that it answers, and the next unless that was the last.
pub data Find { answered: Riddle, next: Riddle? }

pub fn Quest.behind(self, stone: Stone) -> Find? {
  claim (result is not none) == @is_open(stone)
  claim if result is some(find) {
    any i in 0..@solved {
      @riddles[i].stone == stone
        and find.answered == @riddles[i]
        and find.next == @riddles.get(i + 1)
    }
  }

  position = try @answered().find_where(riddle => riddle.stone == stone)
  Find { answered: @riddles[position], next: @riddles.get(position + 1) }
}

// Whether the visitor is watching the current riddle's figure rest on its stone, at a moment that
// fits.
pub fn Quest.is_witnessed(self, time: Time, visitor: Visitor) -> Bool {
  riddle = @current() else return false
  riddle.is_answered_at(time) and visitor.is_watching(riddle.stone)
}

// Opens the current riddle's stone if she's witnessing its alignment, and returns that stone.
pub fn Quest.witness(edit self, time: Time, visitor: Visitor) -> Stone? {
  claim identical(@riddles, old @riddles)
  claim if result is none { identical(self, old self) } else { @solved == old @solved + 1 }

  // Exactly one stone opens, which was shut until now, and no stone ever closes.
  claim every stone: Stone { @is_open(stone) == (old @is_open(stone) or result == stone) }
  claim if result is some(stone) { not old @is_open(stone) and visitor.is_watching(stone) }

  // It opens when the riddle's own figure is seen on the riddle's own stone, and only then. From
  // the hare on, the verse also has to allow the moment.
  claim if old @current() is some(riddle) {
    is_allowed = riddle.figure is :bird | :fish or riddle.clue.allows(riddle.stone, time)
    if is_allowed
        and stone_under(riddle.figure, time) == riddle.stone
        and visitor.is_watching(riddle.stone) {
      result == riddle.stone
    } else {
      result is none
    }
  } else {
    result is none
  }

  // No riddle is a dead end, and none is answered in the dark or through the ivy.
  claim if old @current() is some(riddle) {
    if time == riddle.time and visitor.is_watching(riddle.stone) { result is not none }
  }

  claim if old @current() is some(riddle) {
    if not sun.is_up(time) or ivy.hides(riddle.figure, time.day) { result is none }
  }

  // Whatever `hides` takes to be hidden, a stone never opens with a leaf over the figure's heart.
  claim if old @current() is some(riddle) and result is not none {
    every leaf in ivy.vine_on(riddle.figure).leaves_on(time.day) {
      not polygon.contains(leaf, spot(0.0, 0.0))
    }
  }

  if not @is_witnessed(time, visitor) { return none }
  @solved += 1
  @riddles[@solved - 1].stone
}
