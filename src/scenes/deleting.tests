// Deleting a log. Deletes on a full disk are in full_disk.tests.
import tasks
import server/scenarios { set_disk_fault }
import ../main { Remains, remains_of, with_server }
import ./calls {
  append, client, create, create_with_pages, finish, follow_during, lines, listing, search,
}

test "a deleted log is gone for good, and its neighbor is untouched" with scenarios {
  with_server(() => {
    ann = client("ann")
    _ = create()
    _ = append(0, "one\n")
    _ = ann.put("/logs/job2", `{}`)
    _ = ann.post("/logs/job2/bytes?offset=0", "other\n", :text)
    for name in ["bo", "eve"] { expect client(name).delete("/logs/job").status() == 403 }

    (followed, waited) = follow_during("from=2", () => { _ = ann.delete("/logs/job") })
    expect followed.status() == 410 and waited == 5.5s
    expect [lines(), append(0, "one\n"), finish(4), create()].all(reply => reply.status() == 410)
    expect search("text=one").status() == 410
    expect ann.delete("/logs/job").status() == 204 and ann.delete("/logs/job3").status() == 404
    expect listing(ann.get("/logs/job2/lines")) == "1:other\n"
  })
}

test "a delete leaves no page behind, however many batches it takes" with scenarios {
  pages = each(63, 64, 65, 128)
  with_server(() => {
    create_with_pages(pages)
    expect remains_of("job") == Remains { pages, kept_bytes: pages * 8192 }

    expect client("ann").delete("/logs/job").status() == 204
    expect remains_of("job") == Remains { pages: 0, kept_bytes: 0 }
    expect listing(client("eve").get("/logs/job-/lines")) == "1:other\n"
  })
}

test "a delete that's cut short leaves the log unreadable, and a repeat completes it"
    with scenarios {
  with_server(() => {
    create_with_pages(127)

    // The disk fails a sync later each time, until the first batch gets through.
    for syncs in 0..10 {
      set_disk_fault(:error_after(syncs))
      expect client("ann").delete("/logs/job").status() == 503
      set_disk_fault(:ok)
      if remains_of("job").pages < 127 { break }
    }

    expect remains_of("job") == Remains { pages: 63, kept_bytes: 63 * 8192 }
    expect [lines(), append(0, "x"), finish(127 * 8192), create()].all(it => it.status() == 410)
    expect client("bo").delete("/logs/job").status() == 403

    expect client("ann").delete("/logs/job").status() == 204
    expect remains_of("job") == Remains { pages: 0, kept_bytes: 0 }
  })
}

test "whatever fails during a delete, the log is whole or unreadable, and can still be removed"
    with scenarios {
  set_time_limit(120s)
  with_server(() => {
    create_with_pages(65)
    reply = simulate(() => client("ann").delete("/logs/job"))

    remains = remains_of("job")
    expect [65, 1, 0].has(remains.pages) and remains.kept_bytes == remains.pages * 8192
    expect lines("limit=1").status() == if remains.pages == 65 { 200 } else { 410 }
    if reply.end is :status(204) { expect remains.pages == 0 }

    expect client("ann").delete("/logs/job").status() == 204
    expect remains_of("job") == Remains { pages: 0, kept_bytes: 0 }
    expect listing(client("eve").get("/logs/job-/lines")) == "1:other\n"
  })
}

test "a piece that races with a delete leaves no page behind, and a reader sees all or nothing"
    with scenarios {
  pages = each(1, 65)  // The shorter run is tried in more orders.
  with_server(() => {
    create_with_pages(pages)
    (deleted, appended, read) = simulate(
      only: [],
      () => tasks.all(
        () => client("ann").delete("/logs/job"),
        () => append(pages * 8192, "late\n"),
        () => lines("limit=1"),
      ),
    )

    expect deleted.status() == 204 and [200, 410].has(appended.status())
    expect read.status() == 410 or listing(read) == "1:{"x".repeat(8191)}\n"
    expect remains_of("job") == Remains { pages: 0, kept_bytes: 0 }
  })
}
