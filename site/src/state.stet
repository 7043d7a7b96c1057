// What the page knows: the register, which is saved in this browser, and today's date.
import json { Json }
import locale
import storage
import time { Date }
import ./rules/example { example_family }
import ./rules/plan { plan_for }
import ./rules/register { Register }

pub data Saved { register: Register, is_example: Bool = false }
pub Saved is Json

pub var today = local_date()

live store = storage.slot("register", example())

pub live register = @store.value.register
pub live is_example = @store.value.is_example
pub live plan = plan_for(@register, @today)

fn local_date() -> Date { locale.local_date(Clock.now()) else time.date(Clock.now()) }

fn example() -> Saved { Saved { register: example_family(@today), is_example: true } }

// A tab may stay open for days.
task follow_the_date {
  loop {
    await sleep(10m)
    @today = local_date()
  }
}
