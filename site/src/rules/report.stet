// The story of a climb in words and figures, for the summit picture.
import ./climb { Climb }
import ./kit { Piece }
import ./mountain { units_per_mile }
import ./part { removable_parts }

// From the lowest to the highest, which needn't be the order that they were left in.
pub fn pieces_uphill(climb: Climb) -> List<Piece> {
  claim is_permutation(result, climb.craft.kit.pieces)
  claim every i in 1..result.size {
    result[i - 1].x.to_int_clamped() <= result[i].x.to_int_clamped()
  }

  climb.craft.kit.pieces.sorted_by(piece => piece.x.to_int_clamped())
}

pub fn height_of(piece: Piece, climb: Climb) -> Text {
  "{(climb.mountain.ground_at(piece.x) / units_per_mile).abs().to_fixed(1)} mi"
}

pub fn totals(climb: Climb) -> Text {
  time = "{climb.seconds() / 60}:{(climb.seconds() % 60).zero_pad(2)}"
  crashes = climb.crashes.with_noun("crash", "crashes")
  "{climb.craft.kit.grams.with_commas()} g carried to the top in {time}, with {crashes}."
}

pub fn kept(climb: Climb) -> Text {
  names =
    removable_parts.filter(part => climb.craft.kit.has(part)).map(part => part.label.lower_ascii())
  if names.is_empty() {
    "Only the rotors and the spring are left."
  } else {
    "Still on board: {names.join(", ")}."
  }
}
