// Tells the visitor how near she is to answering a riddle.
import ./alignment { Riddle }
import ./calendar { Time }
import ./chapel { Hit }
import ./light
import ./stones { Stone }
import ./visitor { Visitor }

pub fn whereabouts(riddle: Riddle, time: Time, visitor: Visitor) -> Text {
  name = riddle.figure.title
  match light.fate(riddle.figure, time) {
    :sun_is_down => "The sun is down, and the {name} sleeps."
    :window_in_shade => "The sun isn’t on the {name}’s window."
    :behind_ivy => "Ivy covers the {name}."
    :lands(hit) => "The {name} is {place(hit, riddle.stone, visitor)}"
  }
}

fn place(hit: Hit, stone: Stone, visitor: Visitor) -> Text {
  if stones.struck_by(hit) != stone {
    "on {stones.name_of(hit.part)}, {(hit.at - stone.center).length().to_fixed(1)} m from its mark."
  } else if visitor.is_watching(stone) {
    "on its mark. Keep watching…"
  } else {
    "on its mark. Go and look at {stone.title()}."
  }
}
