import tasks
import server/scenarios
import ../share/cans { CanRange }
import ./main { play }
import ./sample { sample_cannery }

test "each mistake on a sheet is explained" with scenarios {
  play(() => {
    cannery = sample_cannery()
    good = cannery.sheet(11, "B", true, ["D-40", "B-9"], 5000, 5999)
    mistakes: List<(Sheet, Text)> = [
      (Sheet { ..good, code: "b-1" }, "Batch b-1 is already on record."),
      (Sheet { ..good, tank_id: "" }, "Choose a tank."),
      (Sheet { ..good, started_at: Clock.now() + 1h }, "That time hasn't come yet."),
      (Sheet { ..good, started_at: Moment.epoch() }, "That's too long ago. Check the year."),
      (
        Sheet { ..good, started_at: good.started_at - 4h },
        "B-10 started in Tank B at that very time.",
      ),
      (
        Sheet { ..good, started_at: good.started_at - 8h },
        "B-9 didn't start before this batch, so it had no leftovers to give.",
      ),
      (
        Sheet { ..good, delivery_ids: [], leftover_ids: [] },
        "Choose at least one delivery, or some leftovers.",
      ),
      (Sheet { ..good, delivery_ids: ["gone"] }, "One of those deliveries isn't on record."),
      (Sheet { ..good, leftover_ids: ["gone"] }, "One of those batches is no longer on record."),
      (
        Sheet { ..good, cans: CanRange { first: 4999, last: 5999 } },
        "Cans 4700–4999 already belong to B-8.",
      ),
      (
        Sheet { ..good, cans: CanRange { first: 5000, last: 6000 } },
        "Cans 6000–6099 already belong to B-9.",
      ),
    ]

    for (sheet, message) in mistakes {
      expect cannery.ann.send(Server.batches.record(sheet)) fails e and e.message == message
    }

    _ = cannery.ann.send(Server.batches.record(good))
  })
}

test "of two people who claim the same can at once, only one succeeds" with scenarios {
  play(() => {
    cannery = sample_cannery()
    attempts = [
      (copy cannery.ann, cannery.sheet(11, "A", true, ["D-40"], 7000, 7500)),
      (copy cannery.manager, cannery.sheet(12, "B", true, ["D-40"], 7500, 7999)),
    ]

    simulate(only: [], () => {
      replies =
        tasks.map_index(2, i => attempts[i].0.post_call(Server.batches.record(attempts[i].1)))
      expect replies.count(reply => reply.status() == 200) == 1
      expect replies.count(reply => reply.contains("already belong to")) == 1
    })
  })
}
