// The words for rhythms, spacings and notices, which the captions, the dials and the chart share.
import ./rules/chip { Spacing, ticks_per_second }
import ./rules/rhythm { Rhythm }

// A screen reader tells of an alert at once, and of a status when it has a moment.
pub table Notice | words: Str                       | role: Literal {
  held_up        | "Pump held up by the queue"      | "status"
  unsaved        | "Not saved: the browser refused" | "alert"
}

pub fn in_seconds(spacing: Spacing) -> Text {
  "{(F64(spacing) / F64(ticks_per_second)).to_fixed(2)} s"
}

// A repeat of up to this many drops is short enough to be heard as a steady rhythm.
pub const longest_steady = 6

pub fn describe(found: Rhythm) -> Text {
  match found {
    :too_soon => "Watching for a repeat…"
    :repeats(1) => "A steady beat"
    :repeats(period) if period <= longest_steady => "A steady rhythm of {period} drops"
    :repeats(period) => "Repeats every {period} drops"
    :disorder => "No repeat in sight"
  }
}

expect describe(:repeats(1)) == "A steady beat"
