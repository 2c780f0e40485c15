// The summit book: which finished climbs hold each mountain's records, and how they're written
// down.
import json
import ./climb { Logbook }
import ./mountain { Seed }

pub const most_mountains = 20

pub table Category | label: Str {
  heaviest         | "Heaviest"
  fastest          | "Fastest"
}

// The greater score is the better climb.
fn Category.score(self, climb: Logbook) -> (Int, Int) {
  match self {
    :heaviest => (climb.grams(), -climb.seconds())
    :fastest => (-climb.seconds(), climb.grams())
  }
}

spec fn is_better(category: Category, climb: Logbook, holder: Logbook) -> Bool {
  (grams, other_grams) = (climb.latest.kit.grams, holder.latest.kit.grams)
  (seconds, other_seconds) = (climb.ticks / 120, holder.ticks / 120)
  match category {
    :heaviest => grams > other_grams or (grams == other_grams and seconds < other_seconds)
    :fastest => seconds < other_seconds or (seconds == other_seconds and grams > other_grams)
  }
}

// One mountain's records. A record is its climb's whole logbook, so it has all that the picture
// needs.
pub data Records { heaviest: Logbook, fastest: Logbook }

pub fn Records.holder(self, category: Category) -> read Logbook {
  if category == :heaviest { @heaviest } else { @fastest }
}

pub fn Records.has(self, climb: Logbook) -> Bool { @heaviest == climb or @fastest == climb }

// What a mountain's records become when a climb is entered, or none if it takes neither.
fn improved(records: read Records?, climb: Logbook) -> Records? {
  before = records else return Records { heaviest: climb, fastest: climb }
  is_heavier = Category.heaviest.score(climb) > Category.heaviest.score(before.heaviest)
  is_faster = Category.fastest.score(climb) > Category.fastest.score(before.fastest)
  if not is_heavier and not is_faster { return none }
  Records {
    heaviest: if is_heavier { climb } else { before.heaviest },
    fastest: if is_faster { climb } else { before.fastest },
  }
}

// Each climb has a line to itself, so damage to one can't spoil the other.
pub fn Records.text(self) -> Text {
  first = json.encode(@heaviest)
  if @fastest == @heaviest { first } else { "{first}\n{json.encode(@fastest)}" }
}

// The best of the climbs in a mountain's text, leaving out any that's damaged.
pub fn Records.from_text(seed: Seed, text: Str) -> Records? {
  claim if result is some(found) { found.are_of(seed) }

  var records: Records? = none
  for line in text.split('\n') {
    climb = json.try_decode<Logbook>(line) else continue
    if climb.seed != seed or not climb.is_finished() or not climb.is_sound() { continue }
    if improved(records, climb) is some(better) { records = better }
  }

  records
}

spec fn Records.are_of(self, seed: Seed) -> Bool {
  every climb in [@heaviest, @fastest] {
    climb.seed == seed and climb.latest.camp == :summit and climb.has_its_route()
  }
}

pub data Book { mountains: Map<Seed, Records> = Map() }

pub fn Book.seeds(self) -> List<Seed> {
  claim is_permutation(result, @mountains.keys()) and result.is_sorted()

  @mountains.keys().sorted()
}

pub fn Book.has(self, climb: Logbook) -> Bool {
  @mountains.get(climb.seed) is some(records) and records.has(climb)
}

// What entering a climb comes to. Only the records of its own mountain can change.
pub type Verdict = takes(Records) | takes_nothing | book_is_full

pub fn Book.verdict(self, climb: Logbook) -> Verdict {
  // A new mountain is refused just when the book has 20, and otherwise its climb takes both
  // records.
  claim (result == :book_is_full) == (not @mountains.has(climb.seed) and @mountains.size >= 20)
  claim if not @mountains.has(climb.seed) and @mountains.size < 20 {
    identical(result, Verdict.takes(Records { heaviest: climb, fastest: climb }))
  }

  // Each record goes to the climb just if that's better, and otherwise stays exactly as it was.
  claim if @mountains.get(climb.seed) is some(before) {
    (result is :takes(_))
      == (is_better(:heaviest, climb, before.heaviest)
        or is_better(:fastest, climb, before.fastest))
  }

  claim if @mountains.get(climb.seed) is some(before) and result is :takes(after) {
    every category: Category {
      if is_better(category, climb, before.holder(category)) {
        identical(after.holder(category), climb)
      } else {
        identical(after.holder(category), before.holder(category))
      }
    }
  }

  // The best mass never falls, and the best time never grows.
  claim if @mountains.get(climb.seed) is some(before) and result is :takes(after) {
    after.heaviest.grams() >= max(before.heaviest.grams(), climb.grams())
      and after.fastest.seconds() <= min(before.fastest.seconds(), climb.seconds())
  }

  records: read Records? = @mountains.get(climb.seed)
  if records is none and @mountains.size >= most_mountains { return :book_is_full }
  :takes(improved(records, climb) else return :takes_nothing)
}
