// Checks each circuit for silence when that's due, even if the clock has been wrong.
import settings
import tasks
import server/jobs
import server/rules
import ./network { Network }
import ./state { database }
import ./watch

// This runs for as long as the server does. If the clock is set back to before the watch started,
// it starts again.
pub fn watch_for_silence() {
  network = settings.Given<Network>.get()
  while not tasks.is_canceled() {
    started = Clock.now()
    tasks.cancel_when(
      () => jobs.when_due(
        database,
        state => state.circuits.times(it => it.checks),
        (state, tx, id) => watch.check_circuit(edit state, network, id, started, tx.now),
      ),
      () => {
        while tasks.sleep(1s) is :woke and started <= Clock.now() {
          bring_checks_forward(network, started)
        }
      },
    )
  }
}

// A check is never set for more than `silent_after` ahead, so one that's further off was set by a
// fast clock, or under a longer setting.
fn bring_checks_forward(network: Network, started: Moment) {
  latest = Clock.now() + network.silent_after
  for id in database.state().circuits.all_by(it => it.checks.index).after(latest).keys() {
    database.change(rules.no_caller(), (state, tx) => {
      if state.circuits.has(id) {
        watch.check_circuit(edit state, network, id, started, tx.now)
      }
    }) catch _ {
      return
    }  // The store logs why, and the next round tries again.
  }
}
