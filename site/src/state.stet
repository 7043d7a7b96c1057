// What the page knows: the register, which is saved in this browser, and today's date.
import json { Json }
import locale
import storage
import time { Date }
import extra/undo
import ./rules/changes { Change, apply }
import ./rules/example { example_family }
import ./rules/plan { plan_for }
import ./rules/register { Refusal, Register }

const storage_key = "register"

pub data Saved { register: Register, is_example: Bool = false }
pub Saved is Json

pub var today = local_date()

var history = undo.History<Saved>.new(max_steps: 50)

// Undo would erase another tab's work, so the history ends when that tab saves.
live store = storage.slot(storage_key, example(), on.outside_change: @history.clear())

pub live register = @store.value.register
pub live is_example = @store.value.is_example
pub live is_unreadable = @store.is_unreadable
pub live has_work_to_lose = @is_unreadable or (@store.found is not none and @register != Register())
pub live plan = plan_for(@register, @today)
pub live can_undo = @history.can_undo()
pub live can_redo = @history.can_redo()

// Ids are random, so that two tabs can't give out the same one.
pub fn new_id() -> Int { Random.below(1 << 40) }

// A tab that the browser has frozen doesn't hear of another tab's saves. An edit finds them by
// itself, but whatever replaces or copies the whole register has to look first.
pub fn catch_up() { @store.read_again() }

fn can_be_read() -> Bool {
  catch_up()
  not @is_unreadable
}

// Saves a change to the register, as one step of Undo.
pub fn change(wanted: Change) fails Refusal {
  // The edit is made, and its date comes straight from the clock.
  claim if succeeds {
    any local_date() returned day { apply(change: wanted, today: day) returned _ }
  }

  // No edit saves the example over a register that couldn't be read.
  claim if succeeds { can_be_read() returned true }

  if not can_be_read() { fail Refusal.unreadable }
  day = local_date()
  @today = day
  before = @store.change(saved => saved.apply(wanted, day))
  if before != @store.value { @history.record(before) }
}

// Returns the value from before the change, which may have had another tab's latest work in it.
fn Saved.apply(edit self, wanted: Change, day: Date) -> Saved fails Refusal {
  claim @register.handovers.starts_with(old @register.handovers)
  claim if succeeds { identical(result, old self) }

  unchanged = copy self
  apply(edit @register, wanted, day)
  unchanged
}

// Puts another register in this one's place, as one step of Undo.
pub fn replace_with(saved: Saved) {
  catch_up()
  @history.record(copy @store.value)
  @store.set(saved)
}

// Saved text that can't be read is given as it is, so that someone can mend it.
pub fn backup_text() -> Text {
  catch_up()
  if @is_unreadable and Storage.get(:local, storage_key) is some(text) { return text }
  json.encode(@store.value)
}

pub fn undo() {
  catch_up()
  var saved = copy @store.value
  if @history.undo(edit saved) { @store.set(saved) }
}

pub fn redo() {
  catch_up()
  var saved = copy @store.value
  if @history.redo(edit saved) { @store.set(saved) }
}

fn local_date() -> Date { locale.local_date(Clock.now()) else time.date(Clock.now()) }

pub fn example() -> Saved { Saved { register: example_family(@today), is_example: true } }

pub fn check_the_date() { @today = local_date() }

// A tab may stay open for days.
task follow_the_date {
  loop {
    await sleep(10m)
    check_the_date()
  }
}
