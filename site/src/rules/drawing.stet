// What the browser keeps from one visit to the next.
import json { Json }
import ./channel { Width }
import ./chip { Feed }
import ./lattice { Link }

// No part has a default, so a save that lacks one can't be read.
pub data Drawing { widths: Map<Link, Width>, feed: Feed, wanders: Bool }
pub Drawing is Json { is_saved = true }

pub fn Drawing.text(self) -> Text { json.encode(self) }

// It's none if any part of the text is unreadable or impossible.
pub fn read(text: Str) -> Drawing? {
  drawing = try json.try_decode<Drawing>(text)
  if drawing.widths.any((link, _) => not lattice.are_neighbors(link.first, link.second)) {
    return none
  }

  drawing
}
