// These tests run the real server on a simulated network, disk and clock.
import server/scenarios { Reply, TestClient, anonymous, as_user, kill, start }

fn token_of(name: Str) -> Text { "{name}-0123456789abcdef" }

fn with_server(scene: fn()) {
  runners = "RUNNER_TOKENS=ann:{token_of("ann")},bo:{token_of("bo")}"
  scenarios.run(main, settings: [runners, "READER_TOKENS=eve:{token_of("eve")}"], scene)
}

// Ann and Bo are runners, and Eve is a reader.
fn client(name: Str) -> TestClient {
  as_user(name).with_header("authorization", "Bearer {token_of(name)}")
}

fn create(policy: Str = "\{}") -> Reply { client("ann").put("/logs/job", policy) }

test "creating a log is safe to repeat, even after a crash" with scenarios {
  with_server(() => {
    created = create(`{"allowance":100}`)
    expect created.status() == 201
    expect created.int_at("policy.opening_bytes") == 25
    expect created.int_at("policy.ending_bytes") == 25

    kill()
    start([])
    expect create(`{"allowance":100,"ending_bytes":25}`).status() == 200
    expect create(`{"allowance":101}`).text_at("error") == "other_policy"
  })
}

test "a policy or an id that makes no sense is refused" with scenarios {
  with_server(() => {
    expect create(`{"allowance":0}`).status() == 400
    expect create(`{"allowance":33554433}`).status() == 400
    expect create(`{"allowance":100,"opening_bytes":76}`).status() == 400
    expect client("ann").put("/logs/a%20b", `{}`).status() == 404
    expect create(`{"allowance":100,"opening_bytes":75}`).status() == 201
  })
}

test "only a runner creates a log, and no other runner takes it over" with scenarios {
  with_server(() => {
    expect anonymous().put("/logs/job", `{}`).status() == 401
    expect client("stranger").put("/logs/job", `{}`).status() == 401
    expect client("eve").put("/logs/job", `{}`).status() == 403
    expect create().status() == 201
    expect client("bo").put("/logs/job", `{}`).text_at("error") == "not_yours"
  })
}
