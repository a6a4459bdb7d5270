// Keeps the drawing in the browser. It's only read as the page opens, so no tab changes another.
import ./rules/drawing { Drawing }

const key = "drawing"

// Whether the browser refused the latest save.
pub var is_refused = false

pub fn load() -> Drawing? { drawing.read(try Storage.get(:local, key)) }

// If the browser refuses, the page goes on, and the next change tries again.
pub fn save(work: Drawing) { @is_refused = not Storage.set(:local, key, work.text()) }
