// Weights and distances. Both have three decimal places, so a weight's `units` are whole grams and
// a distance's are whole millimeters.

pub type Kilograms = Decimal(3)
pub type Meters = Decimal(3)

// A form shows the message that follows each `where`.
pub type Weight = Kilograms where 0 < it <= 100_000, "Enter a weight above 0, up to 100,000 kg."
pub type Limit = Kilograms where 0 <= it <= 100_000, "Enter a limit from 0 to 100,000 kg."

// How far something is from the center line. Stage right, which is the audience's left, is minus.
pub type Position = Meters where -100 <= it <= 100, "Enter a position from -100 to 100 m."

// How much of its pipe a piece takes up. No two positions are more than 200 m apart.
pub type Width = Meters where 0 <= it <= 200, "Enter a width from 0 to 200 m."

// How far a pipe is upstage of the proscenium. One that's over the audience is minus.
pub type Depth = Meters where -100 <= it <= 100, "Enter a distance from -100 to 100 m."

// This is exact, as in "1,250.005 kg", so that the figures on a screen add up.
pub fn weight_text(grams: Int) -> Text {
  "{Kilograms.units(grams).text().without_trailing_zeros().with_commas()} kg"
}

pub fn meters_text(distance: Meters) -> Text { "{distance.text().without_trailing_zeros()} m" }

pub fn depth_text(depth: Depth) -> Text {
  "{meters_text(depth.abs())} {if depth < 0 { "into the house" } else { "upstage" }}"
}

pub fn position_text(position: Position) -> Text {
  if position == 0 { return "center" }
  "{meters_text(position.abs())} {if position < 0 { "SR" } else { "SL" }}"
}

expect weight_text(1_250_005) == "1,250.005 kg" and weight_text(0) == "0 kg"
expect weight_text(100_000) == "100 kg"
expect position_text(-2.5) == "2.5 m SR" and position_text(10) == "10 m SL"

test "a weight's text reads back as the same grams" (kilograms: u32, grams: u16) {
  weight = Int(kilograms) * 1_000 + grams
  digits = weight_text(weight).replace(",", "").replace(" kg", "")
  expect Kilograms.read(digits)?.units == weight
}
