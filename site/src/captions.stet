// The lines under the plate: the tool's hint, the chip's rhythm and counts, and the two notices.
import ./hand
import ./saving
import ./studio
import ./wording { Notice, describe }

pub view Captions() {
  <div class="captions">
    <p class="hint">{hand.tool.hint}</p>
    <Reading/>
    <NoticeLine notice={:unsaved} is_shown={saving.is_refused}/>
  </div>
}

view Reading() {
  live released = studio.experiment.chip.released
  live afloat = studio.experiment.chip.drops_afloat()
  live printed = studio.experiment.chip.tile.marks.size

  <p class="reading">
    <strong>
      if studio.experiment.chip.is_flowing() {
        {describe(studio.rhythm)}
      } else {
        "No way to an outlet"
      }
    </strong>
    <NoticeLine notice={:held_up} is_shown={studio.experiment.chip.is_held_up()}/>
    <span>
      "{@released.with_commas()} released = {@afloat} in channels + {@printed.with_commas()} printed"
    </span>
  </p>
}

// It's there even while it's empty, so that a screen reader is listening when the words come.
view NoticeLine(notice: Notice, is_shown: Bool) {
  <em class="notice {notice.name}" role={notice.role}>
    if is_shown { {notice.words} }
  </em>
}
