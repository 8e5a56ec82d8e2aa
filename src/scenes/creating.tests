// Creating a log and choosing its policy, and the policy of one that an earlier version created.
import json
import server/scenarios { kill, start }
import ../main { with_server, with_server_on }
import ./calls { append, client, create, lines, listing }

test "creating a log is safe to repeat, even after a crash" with scenarios {
  with_server(() => {
    created = create(`{"allowance":100}`)
    expect created.status() == 201
    expect created.int_at("policy.opening_bytes") == 25
    expect created.int_at("policy.ending_bytes") == 25

    kill()
    start([])
    expect create(`{"allowance":100,"ending_bytes":25}`).status() == 200
    expect create(`{"allowance":101}`).text_at("error") == "other_policy"
  })
}

test "a policy or an id that makes no sense is refused" with scenarios {
  with_server(() => {
    expect create(`{"allowance":0}`).status() == 400
    expect create(`{"allowance":33554433}`).status() == 400
    expect create(`{"allowance":100,"opening_bytes":76}`).status() == 400
    expect client("ann").put("/logs/a%20b", `{}`).status() == 400
    expect create(`{"allowance":100,"opening_bytes":75}`).status() == 201
  })
}

fn expect_defaults_for_two_lines() {
  shown = client("eve").get("/logs/job")
  expect shown.int_at("policy.context_after") == 2
    and shown.json_at("policy.ignore_markers") == "[]"
  expect create(`{"context_lines":2}`).status() == 200
  expect create(`{"context_lines":2,"context_after":2}`).status() == 200
  for field in [`"context_after":5`, `"ignore_markers":["a"]`] {
    refused = create("\{\"context_lines\":2,{field}}")
    expect refused.status() == 409 and refused.text_at("error") == "other_policy"
  }
}

test "ignore_markers and context_after are checked and shown, and are part of the policy"
    with scenarios {
  with_server(() => {
    too_many = json.object().put("ignore_markers", List.filled_by(17, at => "m{at}")).finish()
    for policy in [`{"context_after":201}`, `{"context_after":-1}`, `{"ignore_markers":[""]}`] {
      expect create(policy).status() == 400
    }

    expect create(too_many).status() == 400
    expect create(`{"context_lines":2}`).status() == 201
    expect_defaults_for_two_lines()
  })
}

// The last version without those fields wrote these files. They have one log, which was created
// with `{"context_lines":2}` and sent "one\nERROR tw".
const old_spare_journal: [u8] = embed "../first_layout/state.0"
const old_journal: [u8] = embed "../first_layout/state.1"
const old_journal_end: [u8] = embed "../first_layout/state.end"

test "a log that an earlier version stored gets the defaults, and keeps its unfinished error"
    with scenarios {
  files: List<(Str, [u8])> = [
    ("data/state.0", old_spare_journal),
    ("data/state.1", old_journal),
    ("data/state.end", old_journal_end),
  ]

  with_server_on(files, () => {
    expect_defaults_for_two_lines()
    expect append(12, "o\nthree\n").int_at("error_lines") == 1

    kill()
    start([])
    expect_defaults_for_two_lines()
    read = lines()
    expect listing(read) == "1:one\n2:ERROR two\n3:three\n"
    expect [0, 1, 2].map(at => read.json_at("entries.{at}.is_error")) == ["false", "true", "false"]
  })
}
