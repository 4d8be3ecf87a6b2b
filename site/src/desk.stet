// The keeper's desk, with a tab for the outings and one for the ropes.
import icons
import widgets/tabs
import ./calendar { Brushes, Calendar }
import ./game { Job }
import ./outlook { PlanOutlook, RopeOutlook }
import ./ropes { Roster }
import ./symbols { Tool }

pub view Desk() {
  <section class="desk sheet">
    <div class="desk-head">
      <tabs.Tabs
        id="job"
        aria-label="The keeper's jobs"
        items={Job.all}
        selected={game.job}
        on.select={
          ropes.clear_hand_and_status()
          game.turn_to(value)
        }
      >
        view label(job) { {job.title} }
      </tabs.Tabs>
      <UndoButtons/>
    </div>
    <tabs.Panel id="job">
      match game.job {
        :outings => {
          <Brushes/>
          <Calendar/>
          <PlanOutlook/>
        }
        :ropes => if game.flight_on_ground is some(flight) {
          <Roster flight={flight}/>
          <RopeOutlook flight={flight}/>
        }
      }
    </tabs.Panel>
  </section>
}

pub view UndoButtons() {
  <div>
    <Tool label="Undo" icon={icons.undo_2} disabled={not game.can_undo} on.click={game.undo()}/>
    <Tool label="Redo" icon={icons.redo_2} disabled={not game.can_redo} on.click={game.redo()}/>
  </div>
}
