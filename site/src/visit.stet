// What this visit takes over from earlier ones and leaves for the next, and whether the browser has
// managed that.
import storage
import ./bench { Bench }
import ./errands { Errand }
import ./keeping
import ./world { World }

var kept = keeping.latest_bench()

// A visit opens on the bench that was kept, if there's one that can be read.
pub var opening: Bench = if @kept is :bench(found) {
  found
} else {
  Bench { layout: :banks, world: World.stocked(:banks) }
}

pub fn opens_with_show() -> Bool { @kept is not :bench(_) }

pub var errands_done = Set.of(keeping.ticks())

live other_tabs = storage.watch(
  keeping.tick_prefix,
  on.outside_change: for errand in keeping.ticks() { @errands_done.add(errand) },
)

// These are put right by the next change that's kept.
pub var opened_unreadable = @kept is :unreadable
pub var is_bench_kept = true
pub var are_ticks_kept = true

pub fn keep(latest: Bench) {
  @opened_unreadable = false
  @is_bench_kept = keeping.keep_bench(latest)
  @are_ticks_kept = keeping.keep_ticks(@errands_done)
}

pub fn tick(errand: Errand) {
  if @errands_done.add(errand) { @are_ticks_kept = keeping.keep_ticks(@errands_done) }
}
