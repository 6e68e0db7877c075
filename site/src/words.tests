import ./rules/boat { End }
import ./rules/wave { Strength }
import ./rules/helpers { bay_with }

fn outlook_of(sea: Str, end: End, strength: Strength) -> Text {
  outlook(Wave { strength, lean: :left }.break_on(bay_with(sea), Hold { boat: 0, end }))
}

test "the outlook says which end swings, and which way" {
  expect outlook_of("~aaA~~~~~", :bow, 1) == "Her stern swings toward the beach."
  expect outlook_of("~~~a~~~~~\n~~~A~~~~~", :stern, 1) == "Her bow swings to the left."
  expect outlook_of("a~~~~~~~~\nA~~~~~~~~", :stern, 1) == "She has no room to swing, and stays put."
}

test "the outlook tells a landing from a stranding, and both from a touch" {
  sea = "aA~~~~~~~\n{"~~~~~~~~~\n".repeat(3)}~~~b~~c~~\n~~~b~~c~~\n~~~B~~C~~"
  swing = "Her bow swings toward the beach."
  expect outlook_of(sea, :stern, 2) == "{swing} Jàmm comes home. Gaïndé is stranded."
  expect outlook_of(sea, :stern, 1)
    == "{swing} Jàmm touches the sand, but doesn't ground. Gaïndé touches the sand, but doesn't ground."
}

test "a boat's whereabouts count columns and rows from one" {
  expect whereabouts(bay_with("~~~~~~~~~\n~~~~Aaa~~").boats[0])
    == "3 squares long, with her bow in column 5, row 2, pointing left. Her place is column 2."
}

test "a boat's whereabouts say which way she points" {
  (sea, way) = each(
    ("A~~~~~~~~\na~~~~~~~~", "out to sea"),
    ("a~~~~~~~~\nA~~~~~~~~", "to the beach"),
    ("aA~~~~~~~", "right"),
  )
  expect whereabouts(bay_with(sea).boats[0]).contains("pointing {way}.")
}

test "the outlook tells of a touch even when the backwash returns her to where she began" {
  sea = "aA~~~~~~~\n{"~~~~~~~~~\n".repeat(2)}~~~b~~~~~\n~~~b~~~~~\n~~~B~~~~~"
  expect outlook_of(sea, :stern, 2)
    == "Her bow swings toward the beach. Jàmm touches the sand, but doesn't ground."
}

test "the outlook leaves out a boat that's already aground" {
  sea = "aA~~~~~~~\n{"~~~~~~~~~\n".repeat(3)}~~~b~~c~~\n~~~b~~c~~\n~~~B~~C~~"
  (wave, hold) = (Wave { strength: 2, lean: :right }, Hold { boat: 0, end: :stern })
  landed = wave.break_on(bay_with(sea), hold).after
  expect outlook(wave.break_on(landed, hold)) == "Her bow swings to the right."
}
