// The story of a climb in words and figures, on the way up, in the summit picture and in the book.
import ./climb { Climb, Logbook }
import ./kit { Piece }
import ./mountain { units_per_mile }
import ./part { removable_parts }
import ./progress { Progress }

// From the lowest to the highest, which needn't be the order that they were left in.
pub fn pieces_uphill(climb: Climb) -> List<Piece> {
  claim is_permutation(result, climb.craft.kit.pieces)
  claim every i in 1..result.size {
    result[i - 1].x.to_int_clamped() <= result[i].x.to_int_clamped()
  }

  climb.craft.kit.pieces.sorted_by(piece => piece.x.to_int_clamped())
}

pub fn height_of(piece: Piece, climb: Climb) -> Text {
  "{(climb.mountain.ground_at(piece.x) / units_per_mile).abs().to_fixed(1)} mi"
}

pub fn clock(seconds: Int) -> Text { "{seconds / 60}:{(seconds % 60).zero_pad(2)}" }

pub fn next_camp(now: Progress) -> Text {
  up = now.hundredths_up else return "{now.camp.label} is next"
  if up == 0 { return "Level with {now.camp.label}" }
  miles = "{up.abs() / 100}.{(up.abs() % 100).zero_pad(2)}"
  "{now.camp.label} is {miles} mi {if up > 0 { "up" } else { "down" }}"
}

pub fn totals(climb: Climb) -> Text {
  time = clock(climb.seconds())
  crashes = climb.crashes.with_noun("crash", "crashes")
  "{climb.craft.kit.grams.with_commas()} g carried to the top in {time}, with {crashes}."
}

// A record's mass, time and crashes.
pub fn figures(record: Logbook) -> Text {
  crashes = record.crashes.with_noun("crash", "crashes")
  "{record.grams().with_commas()} g · {clock(record.seconds())} · {crashes}"
}

pub fn kept(climb: Climb) -> Text {
  names =
    removable_parts.filter(part => climb.craft.kit.has(part)).map(part => part.label.lower_ascii())
  if names.is_empty() {
    "Only the rotors and the spring are left."
  } else {
    "Still on board: {names.join(", ")}."
  }
}
