// The summer that's being played, which the browser keeps between visits.
import json { Json }
import storage
import extra/undo
import ./rules/flight { Flight }
import ./rules/goose { Goose }
import ./rules/inspection { Fault }
import ./rules/journey { Journey }
import ./rules/rigging { Rope, Swap }
import ./rules/route { LandingPlace }
import ./rules/season { Residence, WeeksPassed, weeks }
import ./rules/steadying
import ./rules/summer { Block, Cell, Summer }
import ./rules/training { Outing, Weather }

pub table Job | title: Str {
  outings     | "Outings"
  ropes       | "Ropes"
}

// The most crowns that the keeper has won with each palace.
pub data Honors { best: Map<Residence, Int> = Map() }
pub Honors is Json

var first_summer = Summer(new_seed(), :lodge)
var history = undo.History<Summer>.new()

live saved = storage.slot("summer", @first_summer, on.outside_change: forget_edits())

// A summer is saved but can't be read, so the one that's showing is new.
pub live is_save_lost = @saved.is_unreadable

live saved_honors = storage.slot("honors", Honors {})

pub live honors = @saved_honors.value

// The outing that the keeper is planning with, and the block that's being dragged out with it.
pub var brush = Outing.laps
pub var stroke: Block? = none

// The job that the keeper has turned to. Until then it's whichever is more pressing.
var chosen_job: Job? = none
pub live job: Job = @chosen_job else if @is_training_over { :ropes } else { :outings }

// The goose whose chart is showing.
pub var chosen = Goose.agatha

// This includes the stroke, so that every forecast follows the pointer. Only its end is saved.
pub live summer = changed(@saved.value, it => if @stroke is some(block) { it.paint(block, @brush) })

pub live season = @summer.season()
pub live palace = @season.palace(@summer.passed)
pub live pounds_to_come = @season.palace(weeks).weight() - @palace.weight()
pub live timeline = @summer.timeline()
pub live journey: Journey? = @summer.journey()
pub live flight_on_ground: Flight? = @summer.flight_on_ground()
pub live is_training_over = @summer.passed == weeks

pub live weather: Weather = if @is_training_over {
  :fair
} else {
  @season.forecast(@summer.passed, @summer.passed) else :fair
}

pub live can_fill_ropes = @flight_on_ground is some(flight)
  and changed(@summer, it => it.fill_ropes()).ropes() != flight.rigging

pub live steadying_swap: Swap? = if @flight_on_ground is some(flight) {
  steadying.best_swap(flight)
} else {
  none
}

pub live faults: List<Fault> =
  @flight_on_ground.map(flight => inspection.faults(flight, @summer.fliers())) else []

pub live can_undo = @history.can_undo()
pub live can_redo = @history.can_redo()

fn new_seed() -> u32 { u32(Random.below(1_000_000)) }

fn changed(take summer: Summer, change: fn(edit Summer)) -> Summer {
  change(edit summer)
  summer
}

pub fn turn_to(job: Job) {
  cancel_stroke()
  @chosen_job = job
}

pub fn choose(goose: Goose) { @chosen = goose }
pub fn pick_brush(outing: Outing) { @brush = outing }

pub fn begin_stroke(cell: Cell) {
  @stroke = Block { from: cell, to: cell }
  @chosen = cell.goose
}

pub fn extend_stroke(cell: Cell) {
  if edit @stroke is some(block) { block.to = cell }
}

pub fn end_stroke() {
  if @stroke.take() is some(block) { paint(block) }
}

pub fn cancel_stroke() { @stroke = none }

pub fn paint(block: Block) { revise(summer => summer.paint(block, @brush)) }
pub fn give_rope(goose: Goose, rope: Rope) { revise(summer => summer.give_rope(goose, rope)) }
pub fn stand_down(goose: Goose) { revise(summer => summer.stand_down(goose)) }
pub fn fill_ropes() { revise(summer => summer.fill_ropes()) }
pub fn steady() { revise(summer => summer.steady()) }

// Saves a change that can be undone.
fn revise(change: fn(edit Summer)) {
  revised = changed(@saved.value, change)
  if revised == @saved.value { return }
  @history.record(@saved.value)
  @saved.set(revised)
}

pub fn undo() {
  var earlier = copy @saved.value
  if @history.undo(edit earlier) { @saved.set(earlier) }
}

pub fn redo() {
  var later = copy @saved.value
  if @history.redo(edit later) { @saved.set(later) }
}

// Plays the plan as it stands until `passed` weeks have gone by.
pub fn play_until(passed: WeeksPassed) {
  forget_edits()
  @saved.change(summer => while summer.passed < passed { summer.pass_week() })
  if passed == weeks { @chosen_job = :ropes }
}

// Reads the save again, since a tab that was asleep may not have heard of a change. It returns
// whether that's still the summer that was seen.
pub fn reload_and_compare(seen: Summer) -> Bool {
  @saved.read_again()
  @saved.value == seen
}

pub fn leave() {
  forget_edits()
  @saved.change(summer => summer.leave())
  record_crowns()
}

pub fn fly_on(place: LandingPlace) {
  @saved.change(summer => summer.fly_on(place))
  record_crowns()
}

pub fn halt(place: LandingPlace) { @saved.change(summer => summer.halt(place)) }

pub fn take_off(place: LandingPlace) {
  forget_edits()
  @saved.change(summer => summer.take_off(place))
  record_crowns()
}

// A flight counts once its last choice is settled.
fn record_crowns() {
  flown = @journey else return
  if flown.waiting_at() is not none { return }
  (residence, crowns) = (copy @summer.residence, flown.crowns())
  @saved_honors.change(it => it.best[residence] = max(crowns, it.best.get(residence) else 0))
}

pub fn begin(residence: Residence) {
  forget_edits()
  @saved.set(Summer(new_seed(), residence))
  @chosen_job = :outings
}

pub fn return_to_ropes() {
  @saved.change(summer => summer.return_to_ropes())
  @chosen_job = :ropes
}

pub fn return_to_june() {
  forget_edits()
  @saved.change(summer => summer.return_to_june())
  @chosen_job = :outings
}

// Undo mustn't turn back time, or undo what was done in another tab.
fn forget_edits() {
  @history.clear()
  @stroke = none
}
