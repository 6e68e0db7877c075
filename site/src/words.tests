import time
import ./rules/boat { End }
import ./rules/stage { Stage }
import ./rules/wave { Strength }
import ./rules/helpers { bay_with }

fn preview_of(sea: Str, end: End, strength: Strength) -> Text {
  preview(Wave { strength, lean: :left }.break_on(bay_with(sea), Hold { boat: 0, end }))
}

test "the preview says which end swings, and which way" {
  expect preview_of("~aaA~~~~~", :bow, 1) == "Her stern swings toward the beach."
  expect preview_of("~~~a~~~~~\n~~~A~~~~~", :stern, 1) == "Her bow swings to the left."
  expect preview_of("a~~~~~~~~\nA~~~~~~~~", :stern, 1) == "She has no room to swing, and stays put."
}

test "the preview tells a landing from a stranding, and both from a touch" {
  sea = "aA~~~~~~~\n{"~~~~~~~~~\n".repeat(3)}~~~b~~c~~\n~~~b~~c~~\n~~~B~~C~~"
  swing = "Her bow swings toward the beach."
  expect preview_of(sea, :stern, 2) == "{swing} Jàmm comes home. Gaïndé is stranded."
  expect preview_of(sea, :stern, 1)
    == "{swing} Jàmm touches the sand, but doesn't ground. Gaïndé touches the sand, but doesn't ground."
}

test "a boat's whereabouts count columns and rows from one" {
  expect whereabouts(bay_with("~~~~~~~~~\n~~~~Aaa~~").boats[0])
    == "3 squares long, with her bow in column 5, row 2, pointing left. Her place is column 2."
}

test "a boat's whereabouts say which way she points" {
  (sea, way) = each(
    ("A~~~~~~~~\na~~~~~~~~", "out to sea"),
    ("a~~~~~~~~\nA~~~~~~~~", "to the beach"),
    ("aA~~~~~~~", "right"),
  )
  expect whereabouts(bay_with(sea).boats[0]).contains("pointing {way}.")
}

test "the preview tells of a touch even when the backwash returns her to where she began" {
  sea = "aA~~~~~~~\n{"~~~~~~~~~\n".repeat(2)}~~~b~~~~~\n~~~b~~~~~\n~~~B~~~~~"
  expect preview_of(sea, :stern, 2)
    == "Her bow swings toward the beach. Jàmm touches the sand, but doesn't ground."
}

test "the preview leaves out a boat that's already aground" {
  sea = "aA~~~~~~~\n{"~~~~~~~~~\n".repeat(3)}~~~b~~c~~\n~~~b~~c~~\n~~~B~~C~~"
  (wave, hold) = (Wave { strength: 2, lean: :right }, Hold { boat: 0, end: :stern })
  landed = wave.break_on(bay_with(sea), hold).after
  expect preview(wave.break_on(landed, hold)) == "Her bow swings to the right."
}

test "a beach with a spit and a lone neighbor reads well" {
  expect landmarks(Stage.beach(2).puzzle().start.beach)
    == "There are neighbors in columns 2 and 6, each in rows 9 to 11. "
      + "The sand begins at row 8 in columns 1 and 5 to 9 and at row 7 in columns 2 to 4."
  expect landmarks(Stage.beach(1).puzzle().start.beach)
    == "There's a neighbor in column 2, rows 8 to 10. There's a neighbor in column 6, rows 9 to 11. "
      + "The sand begins at row 7 in columns 1 and 2 and at row 8 in columns 3 to 9."
}

// The positions, counted from zero, that words such as "columns 1 and 6 to 9" stand for.
fn positions_in(text: Str) -> List<Int> {
  var positions = List<Int>()
  said = text.replace(",", "").words().list()
  for i, word in said {
    number = word.to_int() else continue
    first = if i > 0 and said[i - 1] == "to" {
      positions[positions.size - 1] + 1
    } else {
      number - 1
    }

    for position in first..number { positions.push(position) }
  }

  positions
}

test "a listener could draw any beach, or any day's, from what's said of it" {
  set_time_limit(120s)
  number = each(0..32)
  date = time.Date.parse("2027-03-01")?.plus_days(number) else panic("there's no such date")
  beach = (if number < 12 { Stage.beach(number) } else { Stage.day(date) }).puzzle().start.beach

  var heard = Map<(Int, Int), Text>(), shoreline = List.filled(9, -1)
  for sentence in landmarks(beach).split('.') {
    parts = sentence.split_text("row").list()
    for part in parts[1..] {
      if part.cut_text("column") is (row, some(columns)) {
        for column in positions_in(columns) { shoreline[column] = positions_in(row)[0] }
        continue
      }

      thing = if sentence.contains("rock") { "rock" } else { "neighbor" }
      for column in positions_in(parts[0]) {
        for row in positions_in(part) { heard[(column, row)] = thing }
      }
    }
  }

  expect shoreline == beach.shoreline
  for column in 0..9 {
    for row in 0..11 {
      if beach.obstacles.any(area => area.has(Square { column, row })) {
        expect heard.get((column, row)) == if row < shoreline[column] { "rock" } else { "neighbor" }
      } else {
        expect not heard.has((column, row))
      }
    }
  }
}
