// Whether the survey is open, and the task that fills it while it is.
import worker
import ./hand
import ./rules/survey { Trial }
import ./studio

pub var is_open = false

pub fn toggle() {
  // The chart takes its room from the plate, which mustn't move under a stroke.
  hand.let_go()
  if not Window.find(".survey :focus", "id").is_empty() { Window.focus("survey-button") }
  @is_open = not @is_open
}

live next = studio.experiment.survey.next(studio.experiment.feed.spacing)

// A trial can take many seconds, so it runs in a worker. Stopping the task stops that too.
task fill {
  run while @is_open
    and @next is not none
    and studio.experiment.chip.is_flowing()
    and not hand.is_redrawing
  restart on studio.experiment.survey.working

  while @next is some(spacing) {
    plan = studio.experiment.plan
    if await worker.run(() => Trial.run(plan, spacing)) is some(trial) {
      studio.add_trial(trial)
    } else {
      await sleep(2s)  // The worker's script couldn't be loaded, as when the network is down.
    }
  }
}
