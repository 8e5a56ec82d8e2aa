// These tests run the real server on a simulated network, disk and clock.
import error
import json
import random
import tasks
import server/access_test { Customer }
import server/request_search
import server/scenarios {
  Reply, TestClient, anonymous, as_user, checkpoint, kill, power_loss, set_disk_fault, start, wait,
}
import server/store
import ./scenes/calls {
  append, both_flags, client, complaint, create, create_with_pages, disk_writes, encoder, finish,
  follow_during, found, lines, listing, outcome, piece_sizes, search, send,
}
import ./scenes/samples { any_output, bar, gzipped_hello, retry_output, retry_policy, short_lines }

pub fn token_of(name: Str) -> Text { "{name}-0123456789abcdef" }

pub fn with_server(scene: fn()) { with_server_on([], scene) }

pub fn with_server_on(files: [(Str, [u8])], scene: fn()) {
  runners = "RUNNER_TOKENS=ann:{token_of("ann")},bo:{token_of("bo")}"
  scenarios.run(
    main,
    settings: [runners, "READER_TOKENS=eve:{token_of("eve")}"],
    files: files,
    scene,
  )
}

test "a deleted log is gone for good, and its neighbor is untouched" with scenarios {
  with_server(() => {
    ann = client("ann")
    _ = create()
    _ = append(0, "one\n")
    _ = ann.put("/logs/job2", `{}`)
    _ = ann.post("/logs/job2/bytes?offset=0", "other\n", :text)
    for name in ["bo", "eve"] { expect client(name).delete("/logs/job").status() == 403 }

    (followed, waited) = follow_during("from=2", () => { _ = ann.delete("/logs/job") })
    expect followed.status() == 410 and waited == 5.5s
    expect [lines(), append(0, "one\n"), finish(4), create()].all(reply => reply.status() == 410)
    expect search("text=one").status() == 410
    expect ann.delete("/logs/job").status() == 204 and ann.delete("/logs/job3").status() == 404
    expect listing(ann.get("/logs/job2/lines")) == "1:other\n"
  })
}

pub data Remains { pages: Int, kept_bytes: Int }

// No route shows what's left of a deleted log, so this cuts the power and opens the store itself.
pub fn remains_of(id: Str) -> Remains {
  power_loss()
  remains = scenarios.main_host().run_function(() => read_remains(id) catch e { panic("{e}") })
  start([])
  remains
}

fn read_remains(id: Str) -> Remains {
  with saved_state.Store = saved_state_disk.open_in(database, "data") {
    remains = store.read_state(database.state(), state => Remains {
      pages: state.pages.count_under(id),
      kept_bytes: error.found(state.logs.get(id)).kept_bytes,
    })

    saved_state_disk.close_engine()
    remains
  }
}

test "a delete leaves no page behind, however many batches it takes" with scenarios {
  pages = each(63, 64, 65, 128)
  with_server(() => {
    create_with_pages(pages)
    expect remains_of("job") == Remains { pages, kept_bytes: pages * 8192 }

    expect client("ann").delete("/logs/job").status() == 204
    expect remains_of("job") == Remains { pages: 0, kept_bytes: 0 }
    expect listing(client("eve").get("/logs/job-/lines")) == "1:other\n"
  })
}

test "a delete that's cut short leaves the log unreadable, and a repeat completes it"
    with scenarios {
  with_server(() => {
    create_with_pages(127)

    // The disk fails a sync later each time, until the first batch gets through.
    for syncs in 0..10 {
      set_disk_fault(:error_after(syncs))
      expect client("ann").delete("/logs/job").status() == 503
      set_disk_fault(:ok)
      if remains_of("job").pages < 127 { break }
    }

    expect remains_of("job") == Remains { pages: 63, kept_bytes: 63 * 8192 }
    expect [lines(), append(0, "x"), finish(127 * 8192), create()].all(it => it.status() == 410)
    expect client("bo").delete("/logs/job").status() == 403

    expect client("ann").delete("/logs/job").status() == 204
    expect remains_of("job") == Remains { pages: 0, kept_bytes: 0 }
  })
}

fn set_free_bytes(count: Int) {
  scenarios.main_host().edit_disk(disk => disk.free_bytes = count)
}

// Leaves the disk no free space. Unlike with `set_disk_fault(:full)`, the store can still write in
// the space that it holds in reserve. Another program goes on taking whatever comes free for
// `seconds_taken`.
fn fill_disk(seconds_taken: Int = 0) {
  wait(1m)  // for the reserve to be set aside
  set_free_bytes(0)
  for second in 0..max(seconds_taken, 1) {
    expect append(0, bar(500_000), "create=true", id: "big").status() == 507
    wait(1s)
    if second < seconds_taken { set_free_bytes(0) }
  }

  wait(10s)  // for the store to recover from that write
}

test "a log can be deleted when the disk is full, and the delete can be repeated" with scenarios {
  pages = each(0, 1, 64, 65)
  with_server(() => {
    create_with_pages(pages)
    fill_disk()

    expect client("bo").delete("/logs/job").status() == 403
    for _ in 0..2 { expect client("ann").delete("/logs/job").status() == 204 }
    expect lines().status() == 410
    expect remains_of("job") == Remains { pages: 0, kept_bytes: 0 }
  })
}

test "when the disk is full, a log can be finished and a piece repeated, but nothing grows"
    with scenarios {
  seconds_taken = each(0, 15)
  with_server(() => {
    for id in ["job", "second"] { _ = append(0, "start\n", "create=true", id: id) }
    fill_disk(seconds_taken)
    expect append(6, bar(500_000)).status() == 507

    expect outcome(append(0, "start\n")) == "200 growing 6"
    expect outcome(append(0, "X")) == "409 contradiction 6"
    (followed, waited) =
      follow_during("from=2&seen=6", () => { expect outcome(finish(6)) == "200 finished 6" })

    expect followed.text_at("status") == "finished" and waited == 5.5s

    expect append(6, "more\n", "finish=true", id: "second").status() == 507
    expect outcome(client("eve").get("/logs/second")) == "200 growing 6"
    expect outcome(append(6, "", "finish=true", id: "second")) == "200 finished 6"
    expect append(0, "", both_flags, id: "new").status() == 507

    power_loss()
    start([])
    for id in ["job", "second"] {
      expect outcome(client("eve").get("/logs/{id}")) == "200 finished 6"
    }

    expect client("eve").get("/logs/new").status() == 404
  })
}

data Write { method: Text, after_id: Text, body: Text }

fn Write.send_to(self, id: Str) -> Reply {
  client("ann").call(@method, "/logs/{id}{@after_id}", @body)
}

// A write that adds no bytes to a log that has this output. It may be one to refuse.
fn any_write_within(output: Str, edit rng: random.Rng) -> Write {
  end = if rng.below(3) > 0 { output.size } else { rng.below(output.size + 1) }
  offset = if rng.below(3) > 0 { rng.below(end + 1) } else { end }
  bytes = "/bytes?offset={offset}&create={rng.below(2) == 0}&finish={rng.below(3) == 0}"
  match rng.below(12) {
    0 => Write { method: "DELETE", after_id: "", body: "" }
    1 => Write { method: "PUT", after_id: "", body: retry_policy }
    2 | 3 => Write { method: "POST", after_id: "/finish", body: "\{\"size\":{end}}" }
    4 => Write { method: "POST", after_id: bytes, body: "?".repeat(end - offset) }
    else => Write { method: "POST", after_id: bytes, body: output[offset..end] }
  }
}

test "a write that adds no bytes gets the same answer on a full disk, and its repeats use no room" (
  seed: u64,
) with scenarios {
  set_time_limit(120s)
  with_server(() => {
    var rng = random.new(seed)
    output = any_output(edit rng)
    for id in ["job", "twin"] {
      _ = client("ann").put("/logs/{id}", retry_policy)
      _ = append(0, output, id: id)
    }

    writes = List.filled_by(8, _ => any_write_within(output, edit rng))
    with_room = writes.map(write => write.send_to("twin"))
    fill_disk(seconds_taken: [0, 3][rng.below(2)])
    for at, write in writes {
      reply = write.send_to("job")
      expect reply.status() == with_room[at].status()
      expect reply.body == with_room[at].body.replace("twin", "job")

      // Otherwise a runner's retries would use up the reserve that deletes need.
      before = disk_writes()
      expect write.send_to("job").body == reply.body and disk_writes() == before
    }

    power_loss()
    start([])
    expect lines().body == client("eve").get("/logs/twin/lines").body
  })
}

fn hundred_kb() -> Text { "{bar(99)}\n".repeat(1000) }

fn send_finished_logs(count: Int) {
  output = hundred_kb()
  for number in 0..count {
    expect append(0, output, both_flags, id: "log-{number}").status() == 201
  }
}

fn delete_numbered(number: Int) -> Int { client("ann").delete("/logs/log-{number}").status() }

// All that's kept of a log of up to 1,000 lines.
fn text_of(id: Str) -> Text {
  entries = json.parse(client("eve").get("/logs/{id}/lines").body).at("entries").items()
  entries.map(entry => entry.at("text").text()).join("")
}

// The free bytes and those of the reserve, which README.md has an operator add up.
fn working_space() -> Int {
  scenarios.main_host().edit_disk(disk => {
    disk.free_bytes + (disk.files.get("data/store/room")?.size else 0)
  })
}

test "deletes bring writes back, if nothing else takes the space that they need" with scenarios {
  set_time_limit(120s)
  with_server(() => {
    send_finished_logs(600)
    fill_disk()

    // The store has let go of part of its reserve, and takes writes until that's used up.
    var size = 0
    while append(size, "\n".repeat(20_000), "create=true", id: "big").status() != 507 {
      size += 20_000
      expect size < 4_000_000
    }

    wait(1m)
    expect create().status() == 507 and working_space() > 0

    for number in 0..599 { expect delete_numbered(number) == 204 }
    wait(10m)
    expect create().status() == 201 and text_of("log-599") == hundred_kb()
  })
}

test "if another program takes the reserve, deletes free nothing and run out, until there's room"
    with scenarios {
  set_time_limit(300s)
  with_server(() => {
    send_finished_logs(1500)
    for id in ["early", "late"] { _ = append(0, "a\n", "create=true", id: id) }
    fill_disk(seconds_taken: 15)
    expect working_space() == 0

    // By README.md, each of these takes about 1,000 bytes of the 1 MB that's left.
    since = checkpoint()
    var statuses = List.filled_by(600, number => delete_numbered(number))
    expect append(2, "", "finish=true", id: "early").status() == 200
    for number in 600..700 { statuses.push(delete_numbered(number)) }
    expect append(2, "", "finish=true", id: "late").status() == 507
    for number in 700..1499 { statuses.push(delete_numbered(number)) }

    deleted = statuses.count(status => status == 204)
    expect 950 <= deleted <= 1050 and statuses[deleted..].all(status => status == 507)
    expect since.was_logged("a flush or a merge failed: the disk is full")

    wait(10m)
    expect create().status() == 507 and append(0, "a\n", id: "late").status() == 200
    for number in [deleted, 1499] { expect text_of("log-{number}") == hundred_kb() }

    set_free_bytes(1 << 30)
    wait(1m)
    expect delete_numbered(1499) == 204 and create().status() == 201
    for number in deleted..1499 { expect delete_numbered(number) == 204 }
  })
}

test "however the disk fills, no acknowledged byte is lost, and writes come back with the room" (
  seed: u64,
) with scenarios {
  set_time_limit(120s)
  with_server(() => {
    var rng = random.new(seed), acknowledged = ""
    _ = create()
    send_finished_logs(2)
    for step in 0..20 {
      match rng.below(8) {
        0 | 1 | 2 => set_free_bytes([0, 0, 5000, 5_000_000][rng.below(4)])
        3 => wait([1s, 1m][rng.below(2)])
        4 => expect [204, 507].has(delete_numbered(0))
        else => {
          piece = "{step}{bar([1, 100_000][rng.below(2)])}\n"
          status = append(acknowledged.size, piece).status()
          if status == 200 { acknowledged += piece } else { expect status == 507 }
        }
      }
    }

    expect text_of("job") == acknowledged
    set_free_bytes(1 << 30)
    wait(1m)
    expect append(acknowledged.size, "end").status() == 200

    power_loss()
    start([])
    expect text_of("job") == "{acknowledged}end" and text_of("log-1") == hundred_kb()
  })
}

test "whatever fails during a delete, the log is whole or unreadable, and can still be removed"
    with scenarios {
  set_time_limit(120s)
  with_server(() => {
    create_with_pages(65)
    reply = simulate(() => client("ann").delete("/logs/job"))

    remains = remains_of("job")
    expect [65, 1, 0].has(remains.pages) and remains.kept_bytes == remains.pages * 8192
    expect lines("limit=1").status() == if remains.pages == 65 { 200 } else { 410 }
    if reply.end is :status(204) { expect remains.pages == 0 }

    expect client("ann").delete("/logs/job").status() == 204
    expect remains_of("job") == Remains { pages: 0, kept_bytes: 0 }
    expect listing(client("eve").get("/logs/job-/lines")) == "1:other\n"
  })
}

test "a piece that races with a delete leaves no page behind, and a reader sees all or nothing"
    with scenarios {
  pages = each(1, 65)  // The shorter run is tried in more orders.
  with_server(() => {
    create_with_pages(pages)
    (deleted, appended, read) = simulate(
      only: [],
      () => tasks.all(
        () => client("ann").delete("/logs/job"),
        () => append(pages * 8192, "late\n"),
        () => lines("limit=1"),
      ),
    )

    expect deleted.status() == 204 and [200, 410].has(appended.status())
    expect read.status() == 410 or listing(read) == "1:{"x".repeat(8191)}\n"
    expect remains_of("job") == Remains { pages: 0, kept_bytes: 0 }
  })
}

// The search below makes up its requests from these, on a log that's small enough to be trimmed.
fn set_up_runner(name: Str) -> Customer {
  runner = client(if name == access_test.names[0] { "ann" } else { "bo" })
  _ = runner.put("/logs/{name}", `{"allowance":24,"context_lines":1}`)
  _ = runner.post("/logs/{name}/bytes?offset=0", "aa\nbb\nERROR\ncc\ndd\nee\nff\ngg\n", :text)
  _ = runner.post("/logs/{name}/bytes?offset=27", "hh", :text)
  _ = runner.get("/logs/{name}/follow?wait=0")
  _ = runner.get("/logs/{name}/search?text=r&ignore_case=true&errors=true&context=1&from=2&limit=2")
  _ = runner.put("/logs/{name}-done", `{}`)
  _ = runner.post("/logs/{name}-done/finish", `{"size":0}`)
  _ = runner.post("/logs/{name}-short/bytes?offset=0&{both_flags}", "aa\nbb", :text)
  Customer { people: [runner] }
}

test "no sequence of requests breaks a rule or panics" (seed: request_search.Seed) with scenarios {
  request_search.run(with_server, seed, set_up_runner)
}
