// Runs the real server on a simulated network, disk and clock. A test that does so is called a
// scene, and those on each subject are in a file in scenes/.
import error
import server/access_test { Customer }
import server/request_search
import server/scenarios { power_loss, start }
import server/store
import ./scenes/calls { both_flags, client }

pub fn token_of(name: Str) -> Text { "{name}-0123456789abcdef" }

pub fn with_server(scene: fn()) { with_server_on([], scene) }

pub fn with_server_on(files: [(Str, [u8])], scene: fn()) {
  runners = "RUNNER_TOKENS=ann:{token_of("ann")},bo:{token_of("bo")}"
  scenarios.run(
    main,
    settings: [runners, "READER_TOKENS=eve:{token_of("eve")}"],
    files: files,
    scene,
  )
}

pub data Remains { pages: Int, kept_bytes: Int }

// No route shows what's left of a deleted log, so this cuts the power and opens the store itself.
pub fn remains_of(id: Str) -> Remains {
  power_loss()
  remains = scenarios.main_host().run_function(() => read_remains(id) catch e { panic("{e}") })
  start([])
  remains
}

fn read_remains(id: Str) -> Remains {
  with saved_state.Store = saved_state_disk.open_in(database, "data") {
    remains = store.read_state(database.state(), state => Remains {
      pages: state.pages.count_under(id),
      kept_bytes: error.found(state.logs.get(id)).kept_bytes,
    })

    saved_state_disk.close_engine()
    remains
  }
}

// The search below makes up its requests from these, on a log that's small enough to be trimmed.
fn set_up_runner(name: Str) -> Customer {
  runner = client(if name == access_test.names[0] { "ann" } else { "bo" })
  _ = runner.put("/logs/{name}", `{"allowance":24,"context_lines":1}`)
  _ = runner.post("/logs/{name}/bytes?offset=0", "aa\nbb\nERROR\ncc\ndd\nee\nff\ngg\n", :text)
  _ = runner.post("/logs/{name}/bytes?offset=27", "hh", :text)
  _ = runner.get("/logs/{name}/follow?wait=0")
  _ = runner.get("/logs/{name}/search?text=r&ignore_case=true&errors=true&context=1&from=2&limit=2")
  _ = runner.put("/logs/{name}-done", `{}`)
  _ = runner.post("/logs/{name}-done/finish", `{"size":0}`)
  _ = runner.post("/logs/{name}-short/bytes?offset=0&{both_flags}", "aa\nbb", :text)
  Customer { people: [runner] }
}

test "no sequence of requests breaks a rule or panics" (seed: request_search.Seed) with scenarios {
  request_search.run(with_server, seed, set_up_runner)
}
