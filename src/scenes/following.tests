// Following a log as it grows.
import tasks
import server/scenarios { Reply, wait }
import ../main { with_server }
import ./calls { append, client, create, finish, follow_during, listing }

test "a follower waits for new bytes, even within a line, or for the finish" with scenarios {
  with_server(() => {
    _ = create()
    (first, first_wait) = follow_during("", () => { _ = append(0, "one\ntw") })
    expect listing(first) == "1:one\n2:tw" and first_wait == 5.5s
    expect first.int_at("next") == 2 and first.int_at("size") == 6

    (grown, grown_wait) = follow_during("from=2&seen=6", () => { _ = append(6, "o") })
    expect listing(grown) == "2:two" and grown_wait == 5.5s

    (last, last_wait) = follow_during("from=2&seen=7", () => { _ = finish(7) })
    expect last.text_at("status") == "finished" and last_wait == 5.5s
  })
}

test "a follower who is behind doesn't wait, and a repeated piece wakes nobody" with scenarios {
  with_server(() => {
    _ = create()
    _ = append(0, "one\ntwo\n")
    (behind, behind_wait) = follow_during("from=2&seen=8", () => {})
    expect listing(behind) == "2:two\n" and behind_wait == 0s
    expect listing(client("eve").get("/logs/job/follow?limit=1")) == "1:one\n"

    (quiet, quiet_wait) = follow_during("from=3&seen=8&wait=10", () => { _ = append(4, "two\n") })
    expect listing(quiet) == "" and quiet.int_at("next") == 3 and quiet_wait == 10s
    expect client("eve").get("/logs/other/follow").status() == 404
  })
}

test "a follower hears of a last piece at once, even an empty one" with scenarios {
  (piece, expected) = each(("", ""), ("b", "2:b"))
  with_server(() => {
    _ = create()
    _ = append(0, "a\n")
    (last, waited) = follow_during("from=2&seen=2", () => {
      expect append(2, piece, "finish=true").status() == 200
    })

    expect listing(last) == expected and last.text_at("status") == "finished" and waited == 5.5s
  })
}

// The query that README.md tells a follower to send after this reply.
fn query_after(reply: Reply) -> Text { "from={reply.int_at("next")}&seen={reply.int_at("seen")}" }

test "a follower doesn't wait for an unfinished line that its last reply had no room for"
    with scenarios {
  with_server(() => {
    _ = create()
    _ = append(0, "step\n".repeat(1000) + "Waiting for a lock... ")
    full = client("eve").get("/logs/job/follow")
    expect full.int_at("entries.size") == 1000

    (rest, rest_wait) = follow_during(query_after(full), () => {})
    expect listing(rest) == "1001:Waiting for a lock... " and rest_wait == 0s

    (_, quiet_wait) = follow_during(query_after(rest), () => {})
    expect quiet_wait == 25s
  })
}

test "one name can have 1,000 followers waiting, and each of them gets the next line"
    with scenarios {
  set_time_limit(120s)
  with_server(() => {
    _ = append(0, "a\n", "create=true")
    follow = "/logs/job/follow?from=2&seen=2"
    (replies, _) = tasks.all(
      () => tasks.map_index(1000, _ => client("eve").get("{follow}&wait=60")),
      () => {
        wait(10s)
        refused = client("eve").get("{follow}&wait=60")
        expect refused.status() == 429 and refused.text_at("error") == "too_many"

        other = client("bo").get("{follow}&wait=1")
        expect other.status() == 200 and listing(other) == ""
        expect append(2, "b\n").status() == 200
      },
    )

    expect replies.all(reply => reply.status() == 200 and listing(reply) == "2:b\n")
  })
}
