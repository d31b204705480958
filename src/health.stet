// The health check, which says whether the store can save.
//
// Only a trial save decides that, so no refusal can be taken for a fault of the disk. One is made
// when a real save may have failed, and then again until one works. A healthy server makes none.
import error
import system
import tasks
import server/http
import server/private_rows { Private }
import server/rules
import ./state { database, Machine, State }

// How the last trial went. Every core shares it.
pub locked port Health = LastTrial { can_save, set_can_save }

pub data LastTrial { has_failed: Bool = false }

fn LastTrial.can_save(self) -> Bool { not @has_failed }
fn LastTrial.set_can_save(edit self, can_save: Bool) { @has_failed = not can_save }

const doubt = tasks.Notify.new()

pub fn add_routes(edit router: http.Router<Text>) {
  router.health("/healthz", () => Health.can_save())
  router.background(run_trials)
}

// Every route's failures come here, even those of the account library's routes.
pub fn note_failure(request: http.Request, failure: error.Error) {
  if failure.status >= 500 and request.method is not "GET" | "HEAD" { doubt.wake_all() }
}

// Passes each line on to the log. When a save fails in the background, as at a deadline or when the
// library tidies its sessions, the store's line about it is all that the app can see.
pub data LogWatcher {}

pub LogWatcher is Log {
  forward is_enabled

  fn line(self, line: LogLine) {
    note_logged(line)
    Log.line(line)
  }

  fn record(self, record: system.LogRecord) {
    note_logged(record.message)
    Log.record(record)
  }
}

fn note_logged(message: Str) {
  if message.starts_with("store: ") and message.contains("failed") { doubt.wake_all() }
}

// A fault has to show within 5 seconds, and its mending within 15.
fn run_trials() {
  var waited = doubt.wait()
  while waited is :woke and tasks.sleep(1s) is :woke {
    waited = doubt.watch(next_doubt => {
      Health.set_can_save(try_to_save())
      if Health.can_save() { next_doubt.wait() } else { tasks.sleep(4s) }
    })
  }
}

// Returns false if the disk or the data folder is at fault.
fn try_to_save() -> Bool {
  database.change(rules.no_caller(), (state, _) => write_padding(edit state)) catch failure {
    return failure.cause is :no_memory
  }

  true
}

// A disk that's nearly full can take a small save and refuse a real one. So the trial is 128 KB,
// which is more than the largest club's judging or the ending of its longest term.
const padding_keys = 16
const padding_key_size = 8_000

// The store writes the key of a row that's added and then removed, though no row comes of it.
//
// That takes a table whose keys have text of any length. Of those, only the machines have no index
// to keep up. A table just for this would change the saved types, and could stop a rollback.
fn write_padding(edit state: State) {
  claim identical(state, State { ..old state, machines: state.machines })
  claim every key: (Int, Text) {
    identical(state.machines.row(key), (old state).machines.row(key))
  }

  for i in 0..padding_keys {
    key = (0, "{i}".pad_end(padding_key_size))  // There's no week 0.
    state.machines.insert(key, Private("", Machine { gates: [] }))
    state.machines.remove(key)
  }
}
