// What the browser keeps from one visit to the next.
import json { Json }
import ./channel { Width }
import ./chip { Feed }
import ./lattice { Link }

// No part has a default, so a save that lacks one can't be read.
pub data Drawing { widths: Map<Link, Width>, feed: Feed, wanders: Bool }
pub Drawing is Json { is_saved = true }

pub fn Drawing.text(self) -> Text { json.encode(self) }

// The types hold the pegs, the widths and the dials to their ranges.
spec fn Drawing.is_possible(self) -> Bool {
  every link, _ in @widths { lattice.link_between(link.first, link.second) == link }
}

pub proof fn reads_back(drawing: Drawing) {
  require drawing.is_possible()
  claim if drawing.text() returns text {
    if read(text) returns found { found is some(back) and identical(back, drawing) }
  }

  maps_go_by_entries()
}

// It's none if any part of the text is unreadable or impossible.
pub fn read(text: Str) -> Drawing? {
  claim if result is some(found) { found.is_possible() }

  drawing = try json.try_decode<Drawing>(text)
  if drawing.widths.any((link, _) => not lattice.are_neighbors(link.first, link.second)) {
    return none
  }

  drawing
}
