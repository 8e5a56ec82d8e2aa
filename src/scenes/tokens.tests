// Who may call what.
import server/scenarios { anonymous, kill, start }
import ../main { token_of, with_server }
import ./calls { append, client, create }

test "only a runner creates a log, and no other runner takes it over" with scenarios {
  with_server(() => {
    expect anonymous().put("/logs/job", `{}`).status() == 401
    expect client("stranger").put("/logs/job", `{}`).status() == 401
    expect client("eve").put("/logs/job", `{}`).status() == 403
    expect create().status() == 201
    expect client("bo").put("/logs/job", `{}`).text_at("error") == "not_yours"
  })
}

test "only its runner appends to a log" with scenarios {
  with_server(() => {
    expect append(0, "x").status() == 404
    _ = create()
    for name in ["bo", "eve"] {
      expect client(name).post("/logs/job/bytes?offset=0", "x", :text).status() == 403
    }

    expect append(0, "").int_at("size") == 0
  })
}

// The proofs know a runner only by its name, which a reader's token may have too.
test "a reader's token changes nothing, even if it has the runner's name" with scenarios {
  with_server(() => {
    _ = create()
    kill()
    start(["READER_TOKENS=ann:{token_of("namesake")}"])

    reader = client("namesake")
    expect reader.put("/logs/new", `{}`).status() == 403
    expect reader.post("/logs/new/bytes?offset=0&create=true", "x", :text).status() == 403
    expect reader.post("/logs/job/bytes?offset=0", "x", :text).status() == 403
    expect reader.post("/logs/job/finish", `{"size":0}`).status() == 403
    expect reader.delete("/logs/job").status() == 403

    summary = reader.get("/logs/job")
    expect summary.text_at("status") == "growing" and summary.int_at("size") == 0
  })
}

test "any token reads a log, and nobody else does" with scenarios {
  with_server(() => {
    _ = create()
    for path in [
      "/logs/job", "/logs/job/lines", "/logs/job/follow?wait=0", "/logs/job/search?text=a",
    ] {
      for name in ["ann", "bo", "eve"] { expect client(name).get(path).status() == 200 }
      expect anonymous().get(path).status() == 401
      expect client("stranger").get(path).status() == 401
    }

    expect client("eve").get("/logs/other/lines").status() == 404
    expect client("eve").get("/logs/other/search?text=a").status() == 404
  })
}
