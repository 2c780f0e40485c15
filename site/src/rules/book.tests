import ../helpers { finished }
import ./climb { Waypoint }

// Goes through the text, as the page does.
fn enter(edit book: Book, climb: Logbook) {
  if book.verdict(climb) is :takes(records) {
    read_back = Records.from_text(climb.seed, records.text()) else panic("it can't be read")
    book.mountains[climb.seed] = read_back
  }
}

test "a record goes to a better climb, by whole seconds, and a tie leaves the older one" {
  first = finished(42, 980, 379.0)
  (light, heavy) = (finished(42, 870, 308.1), finished(42, 1050, 580.0))
  (heavy_sooner, fast) = (finished(42, 1050, 579.0), finished(42, 980, 308.9, crashes: 2))
  var book = Book {}
  for (climb, heaviest, fastest) in [
    (first, first, first),
    (light, first, light),
    (heavy, heavy, light),
    (first, heavy, light),
    (heavy_sooner, heavy_sooner, light),
    (fast, heavy_sooner, fast),
    (finished(42, 980, 308.0), heavy_sooner, fast),
    (finished(42, 1050, 579.0, crashes: 1), heavy_sooner, fast),
  ] {
    enter(edit book, climb)
    expect book.mountains.get(42) == Records { heaviest, fastest }
    expect book.has(climb) == (climb == heaviest or climb == fastest)
  }
}

test "a full book refuses a new mountain, but still takes a better climb of one that it has" {
  var book = Book {}
  for seed in reverse 1..=20 { enter(edit book, finished(seed, 980, 379.0)) }
  expect book.seeds() == List.filled_by(20, i => i + 1)
  expect book.verdict(finished(21, 980, 379.0)) == :book_is_full
  expect book.verdict(finished(20, 980, 378.0)) is :takes(_)
}

// There are few masses and times, so ties are common.
test "the records are the first of the best climbs so far" (draws: List<(u8, u8)>) {
  var book = Book {}, climbs = List<Logbook>()
  for (mass, time) in draws {
    var climb = finished(7, [870, 980, 1050][mass % 3], 300.0 + F64(time % 12) / 4.0)
    climb.route = [Waypoint { x: F64(climbs.size) / 7.0, y: 0.1 }]
    climbs.push(climb)
    enter(edit book, climb)
    heaviest = climbs.sorted_by(it => it.ticks / 120).sorted_by(it => -it.latest.kit.grams)[0]
    fastest = climbs.sorted_by(it => -it.latest.kit.grams).sorted_by(it => it.ticks / 120)[0]
    expect book.mountains.get(7) == Records { heaviest, fastest }
  }
}

test "a damaged record is left out, and the other then holds both" {
  (heavy, fast) = (finished(42, 1050, 580.0), finished(42, 870, 308.0))
  text = Records { heaviest: heavy, fastest: fast }.text()
  only_fast = Records { heaviest: fast, fastest: fast }
  expect Records.from_text(42, text[1..]) == only_fast
  expect Records.from_text(42, text.replace(`"grams":1050`, `"grams":1800`)) == only_fast
  expect Records.from_text(42, text[..text.size - 1]) == Records { heaviest: heavy, fastest: heavy }
  for damaged in [
    Logbook { ..heavy, seed: 43 },
    Logbook { ..heavy, latest: heavy.earlier[0] },
    Logbook { ..heavy, latest: climb.Checkpoint { ..heavy.latest, route_size: 9 } },
  ] {
    expect Records.from_text(42, Records { heaviest: damaged, fastest: fast }.text()) == only_fast
  }

  expect Records.from_text(42, "") is none and Records.from_text(42, "[oops") is none
}
