// What the browser keeps between visits. Each thing has a key of its own, so that no write can harm
// another, whichever tab makes it. Those that keep something return false if the browser won't.
import ./bench { Bench }
import ./errands { Errand }

pub const unreadable_words = "That bench couldn't be read."

const bench_key = "bench"
pub const tick_prefix = "tick/"

pub type Kept = nothing | unreadable | bench(Bench)

pub fn latest_bench() -> Kept {
  text = Storage.get(:local, bench_key) else return :nothing
  :bench(Bench.read(text) else return :unreadable)
}

pub fn keep_bench(latest: Bench) -> Bool {
  text = latest.written() else return false
  Storage.set(:local, bench_key, text)
}

fn tick_key(errand: Errand) -> Text { "{tick_prefix}{errand.name}" }
fn has_tick(errand: Errand) -> Bool { Storage.get(:unsent, tick_key(errand)) is not none }

pub fn ticks() -> List<Errand> { Errand.all.filter(errand => has_tick(errand)) }

// Unlike `:local`, the area `:unsent` outlasts a crash of the browser.
pub fn keep_ticks(done: Set<Errand>) -> Bool {
  var are_kept = true
  for errand in done {
    if not has_tick(errand) and not Storage.set(:unsent, tick_key(errand), "done") {
      are_kept = false
    }
  }

  are_kept
}
