// The mill's scale of quality, from best to worst.

pub table Grade | letter: Str | title: Str | points: Int | guide: Str {
  prime         | "A"         | "Prime"    | 5           | "Dry, clean and all of one sort."
  good          | "B"         | "Good"     | 4           | "Dry, with a few outthrows that the pulper will cope with."
  fair          | "C"         | "Fair"     | 3           | "Damp in places, or mixed enough to cut the yield."
  poor          | "D"         | "Poor"     | 2           | "Wet or heavily mixed. Only worth buying at a discount."
  reject        | "E"         | "Reject"   | 1           | "Rot, food, glass or too much plastic. Send it back."
}

pub fn Grade.label(self) -> Text { "{@letter} · {@title}" }
