expect lamp_names(" Pendant,, Spot x2 ,") == ["Pendant", "Spot 1", "Spot 2"]

expect lamp_names("Spot×2, Sconce X 2, Cove x1")
  == ["Spot 1", "Spot 2", "Sconce 1", "Sconce 2", "Cove"]

expect lamp_names("Panel 60 x 60, Box, x3, Spot x0") == ["Panel 60 x 60", "Box", "x3", "Spot x0"]
expect lamp_names("Big Xmas star x2") == ["Big Xmas star 1", "Big Xmas star 2"]
expect lamp_names(" , ") == []

expect lamp_names("Panel 60 x 30, Panel 60×30") == ["Panel 60 x 30", "Panel 60×30"]
expect lamp_names("Panel 60 x 30 x2") == ["Panel 60 x 30 1", "Panel 60 x 30 2"]
expect lamp_names("Panel 60×30 x 2") == ["Panel 60×30 1", "Panel 60×30 2"]

expect lamp_names("PAR 38 x2, GU10 x 2, Spot×2")
  == ["PAR 38 1", "PAR 38 2", "GU10 1", "GU10 2", "Spot 1", "Spot 2"]

// Text that's pasted can have a zero-width space in it, which `unicode.trim` leaves.
expect lamp_names("Spot,\u{200b}, \u{2060} ") == ["Spot"]

expect unused_name(" Spot ", []) == "Spot"
expect unused_name("spot", ["Spot", "Spot 2"]) == "spot 3"
expect unused_name("Spot 1", ["Spot 1", "Spot 2"]) == "Spot 3"
expect unused_name("Panel 60 x 60", ["Panel 60 x 60"]) == "Panel 60 x 60 2"

test "any text gives names that aren't blank" (text: Text) {
  expect lamp_names(text).all(name => not name.is_blank())
}

type Number = Int where 1 <= it <= 60

test "a size stays whole in a name, whether the lamp is listed, counted or repeated" (
  width: u16,
  height: Number,
) {
  gap = each("", " ", "\u{a0}")
  size = "{width}{each("", ".5")}{gap}{each("x", "X", "×")}{gap}{height}"
  name = each<Text>(size, "Panel {size}", "Box 20{gap}×{gap}{size}")
  expect lamp_names(name) == [name]
  expect lamp_names("{name} x2") == ["{name} 1", "{name} 2"]
  expect unused_name(name, [name]) == "{name} 2"
}

test "a last number up to 50 is a count, if it isn't part of a size" (count: Number) {
  (name, sign) = each<(Str, Str)>(
    ("PAR 38", each(" x", " X", " ×", "× ")),
    (each("Spot", "GU10", "MR-16", "Tube 60cm", "Box 2."), each(" x", " x ", " X ", "×", " × ")),
  )
  entry = "{name}{sign}{count}"
  expect lamp_names(entry) == match count {
    1 => [name]
    2..=50 => List.filled_by(count, index => "{name} {index + 1}")
    else => [entry]
  }
}
