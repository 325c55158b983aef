// How the app says things. People count spots from 1, and know the stretches by letters.
import ./water { quarters_per_rock }

pub fn clock_time(hour: Int) -> Text { "{hour.zero_pad(2)}:00" }

pub fn stretch_letter(stretch: Int) -> Text { "{Char("ABCDEFGH"[stretch])}" }

pub fn hours(count: Int) -> Text { count.with_noun("hour", "hours") }

pub fn homes(count: Int) -> Text { count.with_noun("home", "homes") }

pub fn depth(quarters: Int) -> Text {
  whole = quarters / quarters_per_rock
  fraction = ["", "¼", "½", "¾"][quarters % quarters_per_rock]
  unit = if quarters > quarters_per_rock { "rocks" } else { "rock" }
  if whole == 0 { "{fraction} {unit}" } else { "{whole}{fraction} {unit}" }
}

// Lists spots that are in order, as in "1–3, 7".
pub fn spot_numbers(spots: [Int]) -> Text {
  firsts = spots.filter(spot => not spots.has(spot - 1))
  lasts = spots.filter(spot => not spots.has(spot + 1))
  ranges: List<Text> = List.filled_by(firsts.size, i => {
    if firsts[i] == lasts[i] { "{firsts[i] + 1}" } else { "{firsts[i] + 1}–{lasts[i] + 1}" }
  })

  ranges.join(", ")
}

pub fn spot_ranges(spots: [Int]) -> Text {
  match spots.size {
    0 => "Nowhere yet"
    1 => "Spot {spot_numbers(spots)}"
    else => "Spots {spot_numbers(spots)}"
  }
}

expect [1, 4, 6, 11].map(depth) == ["¼ rock", "1 rock", "1½ rocks", "2¾ rocks"]
expect spot_ranges([0, 1, 2, 6, 8, 9]) == "Spots 1–3, 7, 9–10"
expect spot_ranges([4]) == "Spot 5"
