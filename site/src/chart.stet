// The survey's chart, which has an entry for each spacing.
import widgets/list_keys
import ./hand
import ./rules/chip { Spacing }
import ./rules/rhythm { longest_repeat }
import ./rules/survey { Entry, spacings }
import ./studio
import ./surveyor
import ./wording { Notice, describe, in_seconds, longest_steady }

pub view Toggle() {
  <button
    id="survey-button"
    class="ghost"
    aria-expanded={surveyor.is_open}
    data-tip="Chart the rhythm at every spacing"
    on.click={surveyor.toggle()}
  >
    "Survey"
  </button>
}

pub view Chart() {
  live finished = studio.experiment.survey.trials.size

  <section class="survey" aria-label="Survey of spacings">
    // A screen reader is told how it ends, and not of each trial.
    <h2
      aria-live="polite"
      aria-busy={studio.experiment.chip.is_flowing() and @finished < spacings.size}
    >
      if not studio.experiment.chip.is_flowing() {
        "Nothing to survey"
      } else if @finished < spacings.size {
        "Surveyed {@finished} of {spacings.size}"
      } else {
        "Repeats at {studio.experiment.survey.repeats()} of {spacings.size} spacings"
      }
    </h2>
    if studio.experiment.chip.is_flowing() {
      <Entries/>
    } else {
      <p class="slab">"Draw a way from the inlet to an outlet."</p>
    }
  </section>
}

pub view Entries() {
  // The entries under the pointer and with the keyboard's focus.
  var pointed: Spacing? = none
  var reached: Spacing? = none

  live dial = studio.experiment.feed.spacing
  live entries = spacings.map(spacing => (spacing, studio.experiment.survey.entry(spacing)))
  live tab_stop = @reached else @dial
  live told = @pointed else @tab_stop

  <p class="words" aria-hidden="true">{words(@told, studio.experiment.survey.entry(@told))}</p>
  <div class="slab" role="toolbar" aria-label="Spacings" on.pointerleave={@pointed = none}>
    for (spacing, entry) in @entries key spacing {
      <button
        id="entry-{spacing}"
        class="plain entry"
        aria-label={words(spacing, entry)}
        aria-current={spacing == @dial}
        aria-disabled={entry is none}
        tabindex={if spacing == @tab_stop { 0 } else { -1 }}
        on.click={hand.choose_entry(spacing)}
        on.pointermove={@pointed = spacing}
        on.focus={(@reached, @pointed) = (spacing, none)}
        on.blur={@reached = none}
        on.keydown={hear(event, spacing)}
      >
        <Sign entry={entry}/>
        <small>
          if spacing % 6 == 0 { {in_seconds(spacing)} }
        </small>
      </button>
    }
  </div>
  <ul class="legend" aria-hidden="true">
    <li><span class="sign"><i class="short"></i></span>"Short"</li>
    <li><span class="sign"><i class="long"></i><i class="stem"></i></span>"Long"</li>
    <li><span class="sign"><i class="disorder"></i></span>"No repeat"</li>
    <li><span class="sign held"></span>"Held up"</li>
    <li><span class="sign"><i class="unfinished"></i></span>"Unfinished"</li>
  </ul>
}

fn hear(key: KeyEvent, from: Spacing) {
  // Enter acts once if it's held, or its choices would soon push a drawing out of Undo's reach.
  if key.repeat and key.key == "Enter" { key.prevent_default() }
  if key.ctrl or key.meta or key.alt { return }

  move = list_keys.move_for(key.key, :row) else list_keys.move_for(key.key, :column) else return
  key.prevent_default()
  if list_keys.item_after(move, spacings.find(from), spacings.size, :stop, _ => true) is some(to) {
    Window.focus("entry-{spacings[to]}")
  }
}

// Each kind of entry has a shape of its own, and a longer repeat stands on a taller stem.
view Sign(entry: Entry?) {
  <span class="sign" class.held={entry?.is_held_up == true}>
    match entry?.rhythm {
      none => <i class="unfinished"></i>
      some(:too_soon) => <i class="too-few">"?"</i>
      some(:disorder) => <i class="disorder"></i>
      some(:repeats(period)) if period <= longest_steady => <i class="short">"{period}"</i>
      some(:repeats(period)) => {
        <i class="long">"{period}"</i>
        <i class="stem" style.flex-grow={F64(period) / F64(longest_repeat)}></i>
      }
    }
  </span>
}

fn words(spacing: Spacing, entry: Entry?) -> Text {
  found = entry else return "{in_seconds(spacing)}: Not surveyed yet"
  name = if found.rhythm == :too_soon { "Too few drops to tell" } else { describe(found.rhythm) }
  "{in_seconds(spacing)}: {name}" + (if found.is_held_up { ". {Notice.held_up.words}" } else { "" })
}

test words {
  29, Entry { rhythm: :repeats(17), is_held_up: false } => "0.48 s: Repeats every 17 drops"
  72, Entry { rhythm: :too_soon, is_held_up: false } => "1.20 s: Too few drops to tell"
  12, Entry { rhythm: :disorder, is_held_up: true } => "0.20 s: No repeat in sight. Pump held up by the queue"
  42, none => "0.70 s: Not surveyed yet"
}
