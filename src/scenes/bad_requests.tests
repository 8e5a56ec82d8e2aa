// Requests with a bad id, parameter or field, and which fault is named if they have several.
import random
import server/scenarios { Reply, anonymous, checkpoint, wait }
import ../main { with_server }
import ./calls {
  append, both_flags, client, complaint, disk_writes, encoder, found, lines, outcome, search,
}
import ./samples { bar }

test "a mistyped flag or policy in a query is refused, and creates no log" with scenarios {
  with_server(() => {
    expect complaint(append(0, "a\n", "create=true&finsh=true")) == "400 unknown_name finsh"
    expect append(0, "a\n", "create=true&finsh=true", by: client("stranger")).status() == 401
    expect client("eve").get("/logs/job").status() == 404
    expect outcome(append(0, "a\n", "{both_flags}&")) == "201 finished 2"

    ann = client("ann")
    expect complaint(ann.put("/logs/small?allowance=10", `{}`)) == "400 unknown_name allowance"
    expect ann.put("/logs/small", `{"allowance": 10}`).status() == 201
  })
}

test "a mistyped parameter is refused at once, and leaves the log as it was" with scenarios {
  with_server(() => {
    _ = append(0, "a\nERROR b\nc\nDisk\ne\n", "create=true")
    ann = client("ann")
    began = checkpoint().at
    for (reply, name) in [
      (lines("from=2&to=3"), "to"),
      (lines("wait=1"), "wait"),
      (search("text=disk&ignorecase=true"), "ignorecase"),
      (search("txt=disk"), "txt"),
      (ann.get("/logs/job/follow?from=6&seen=19&wiat=0"), "wiat"),
      (ann.get("/logs/job?x"), "x"),
      (ann.call_with_bytes("POST", "/logs/job/bytes?ofset=19", "f\n"), "ofset"),
      (ann.post("/logs/job/finish?x=1", `{"size":19}`), "x"),
      (ann.delete("/logs/job?dry_run=true"), "dry_run"),
    ] {
      expect complaint(reply) == "400 unknown_name {name}"
    }

    expect checkpoint().at - began < 1000
    expect outcome(ann.get("/logs/job?")) == "200 growing 19"
    expect found("&text=disk&&ignore%5Fcase=true") == "4* end 6"
    expect anonymous().get("/healthz?x=1").status() == 200
  })
}

test "a mistyped field in a body is refused, and changes nothing" with scenarios {
  with_server(() => {
    ann = client("ann")
    expect complaint(ann.put("/logs/typo", `{"alowance": 10}`)) == "400 unknown_name alowance"
    expect ann.get("/logs/typo").status() == 404

    _ = append(0, "a\nb\n", "create=true", id: "key")
    expect complaint(ann.post("/logs/key/finish", `{"size": 4, "x": 1}`)) == "400 unknown_name x"
    expect outcome(ann.get("/logs/key")) == "200 growing 4"
  })
}

test "a parameter that's out of range or repeated is refused by its name" with scenarios {
  with_server(() => {
    _ = append(0, "a\nb\n", "create=true", id: "key")
    eve = client("eve")
    for (call, name) in [
      ("follow?wait=301", "wait"),
      ("follow?from=-1", "from"),
      ("lines?limit=10001", "limit"),
      ("lines?from=1&from=2", "from"),
    ] {
      expect complaint(eve.get("/logs/key/{call}")) == "400 bad_request {name}"
    }

    began = checkpoint().at
    for call in ["lines?limit=10000", "follow?wait=300"] {
      expect eve.get("/logs/key/{call}").status() == 200
    }

    expect checkpoint().at - began < 1000
  })
}

test "of several bad parameters, the one that comes first in the route's own order is named"
    with scenarios {
  with_server(() => {
    for (call, name) in [
      ("lines?limit=0&from=0", "from"),
      ("search?errors=1&text=&limit=0&from=0", "from"),
      ("search?errors=1&text=&limit=0", "limit"),
      ("search?errors=1&text=", "text"),
      ("follow?wait=-1&limit=0&seen=-1&from=-1", "from"),
      ("follow?wait=-1&limit=0&seen=-1", "seen"),
      ("follow?wait=-1&limit=0", "limit"),
    ] {
      expect complaint(client("eve").get("/logs/job/{call}")) == "400 bad_request {name}"
    }

    expect complaint(search("text=a&range=1")) == "400 unknown_name range"
  })
}

test "a request's own faults are found before its log is looked up" with scenarios {
  with_server(() => {
    expect complaint(client("eve").get("/logs/build:42?x=1")) == "400 unknown_name x"

    no_query = client("eve").get("/logs/job/search")
    expect no_query.status() == 400 and no_query.text_at("error") == "bad_request"

    encoded = append(0, "a\n", by: encoder("gzip"))
    expect encoded.status() == 415 and encoded.text_at("error") == "bad_type"
    expect complaint(append(0, "a\n", "finish=1", by: encoder("gzip"))) == "400 bad_request finish"
  })
}

// A query with every parameter that README.md gives for the route.
fn whole_query(pattern: Str) -> Str {
  match pattern {
    "/logs/:id/bytes" => "offset=0&create=true&finish=true"
    "/logs/:id/lines" => "from=1&limit=1"
    "/logs/:id/follow" => "from=1&seen=0&limit=1&wait=0"
    "/logs/:id/search" => "text=a&ignore_case=true&errors=true&context=1&from=1&limit=1"
    else => ""
  }
}

// Every route but the health check, including any that's added later.
fn log_routes() -> List<(Text, Text)> {
  routes = scenarios.served_routes().filter(((_, pattern)) => pattern != "/healthz")
  expect routes.size >= 8
  routes
}

// Calls a route, with a body that would change a growing log that has "a\n".
fn call_route(name: Str, method: Str, pattern: Str, id: Str, query: Str) -> Reply {
  body = match (method, pattern) {
    ("PUT", _) => `{}`
    ("POST", "/logs/:id/finish") => `{"size":2}`
    ("POST", _) => "a\nb\n"
    else => ""
  }

  client(name).call(method, "{pattern.replace(":id", id)}?{query}", body)
}

// Some routes take some of these.
const parameter_names: List<Text> = [
  "offset", "create", "finish", "from", "limit", "seen", "wait", "text", "ignore_case", "errors",
  "context", "id", "size", "allowance", "FROM", "from[]", "from ", "a&b=c", "é", "\"\n",
]

test "every route refuses a parameter that it doesn't take, after the caller and before the log" (
  seed: u64,
) with scenarios {
  with_server(() => {
    var rng = random.new(seed)
    _ = append(0, "a\n", "create=true")
    wait(1m)
    before = disk_writes()
    for (method, pattern) in log_routes() {
      var parts = whole_query(pattern).split('&').map(part => "{part}")
      others = parameter_names.filter(name => not parts.any(part => part.starts_with("{name}=")))
      name = others[rng.below(others.size)]
      parts.insert(rng.below(parts.size + 1), name.percent_encode() + ["", "=", "=1"][rng.below(3)])

      id = ["job", "unused"][rng.below(2)]
      for caller in ["stranger", "eve", "bo", "ann"] {
        reply = call_route(caller, method, pattern, id, parts.join("&"))
        if caller == "stranger" {
          expect reply.status() == 401
        } else if caller == "eve" and method != "GET" {
          expect reply.status() == 403
        } else {
          expect complaint(reply) == "400 unknown_name {name}"
        }
      }
    }

    expect disk_writes() == before
  })
}

test "every route takes all of its own parameters" with scenarios {
  with_server(() => {
    for at, (method, pattern) in log_routes() {
      _ = append(0, "a\n", "create=true", id: "log-{at}")
      expect call_route("ann", method, pattern, "log-{at}", whole_query(pattern)).status() < 300
    }
  })
}

test "a bad id is refused with what an id may be, and a good one that's unused isn't found"
    with scenarios {
  with_server(() => {
    ann = client("ann")
    for id in ["build:42", "a%20b", "%C3%A9", bar(201)] {
      for reply in [
        ann.put("/logs/{id}", `{}`),
        append(0, "a\n", "create=true", id: id),
        ann.get("/logs/{id}"),
      ] {
        expect complaint(reply) == "400 bad_request id"
        expect reply.text_at("message") == "id: must be 1 to 200 ASCII letters, digits, -, _ or ."
      }
    }

    expect ann.put("/logs/{bar(200)}", `{}`).status() == 201
    expect ann.get("/logs/unused").status() == 404
    for (path, why) in [
      ("/logs/a%2Fb", "odd_path"),
      ("/logs/..", "odd_path"),
      ("/logs/a%00", "odd_path"),
      ("/logs/", "no_route"),
      ("/logs/build:42/nothing", "no_route"),
    ] {
      expect ann.get(path).text_at("error") == why
    }
  })
}

// An id that's valid, or is spoiled by its length or by one character. Those that make a path odd
// are in the test above.
fn any_id(is_valid: Bool, edit rng: random.Rng) -> Text {
  allowed = "azAZ09-_."
  var parts = List.filled_by(rng.below(200), _ => "{Char(allowed[rng.below(allowed.size)])}")
  others: List<Text> = [bar(201 - parts.size), bar(3000), "é", "日"]
    + " !\"#$%&'()*+,:<=>?@[]^`\{|}~".char_list().map(other => "{other}")
  parts.insert(0, "x")
  if not is_valid {
    parts[rng.below(parts.size)] += others[rng.below(others.size)]
  }

  parts.join("").percent_encode()
}

test "every route refuses a bad id, and no other, after it has checked the caller" (seed: u64)
    with scenarios {
  with_server(() => {
    var rng = random.new(seed)
    for (method, pattern) in log_routes() {
      (good, bad) = (any_id(true, edit rng), any_id(false, edit rng))
      query = whole_query(pattern)
      expect call_route("ann", method, pattern, good, query).status() != 400
      expect complaint(call_route("ann", method, pattern, bad, query)) == "400 bad_request id"
      expect call_route("stranger", method, pattern, bad, query).status() == 401

      as_reader = call_route("eve", method, pattern, bad, query)
      expect as_reader.status() == if method == "GET" { 400 } else { 403 }
    }
  })
}
