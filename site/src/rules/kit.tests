import json
import ./part { removable_parts }

test "the craft weighs 1,800 g at launch, and 800 g with everything gone" {
  var kit = Kit()
  expect kit.grams == 1800
  for part in removable_parts { expect kit.discard(part, 0.0) }
  expect kit.grams == 800 and kit.pieces.size == 9
}

test "a part can't be left twice, and the rotors can't be left at all" {
  var kit = Kit()
  expect kit.discard(:gauge, 12.5)
  expect not kit.discard(:gauge, 40.0)
  expect not kit.discard(:rotors, 40.0)
  expect kit.grams == 1720
  expect kit.pieces == [Piece { part: :gauge, x: 12.5 }]
}

test "the spare battery takes its share of the charge with it" {
  var kit = without(Kit(), :battery, 0.0)
  expect kit.charge == 60_000
  kit.bask()
  expect kit.charge == 60_000
}

test "a saved kit reads back, unless its mass has been tampered with" {
  kit = without(Kit(), :radio, 3.25)
  saved = json.encode(kit)
  expect json.try_decode<Kit>(saved) == kit
  expect json.try_decode<Kit>(saved.replace("1750", "900")) is none
}
