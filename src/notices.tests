import tasks
import server/scenarios { anonymous }
import ./main { play }
import ./people { invited }
import ./sample { publication, sample_cannery, withdrawal }

test "nobody but a manager can publish, update or withdraw a notice" with scenarios {
  play(() => {
    cannery = sample_cannery()
    (ann, id) = (cannery.ann, cannery.id("D-41"))
    refusal = "Only a manager can decide on a recall or change its notice."
    expect ann.send(publication(ann, id)) fails e and e.message == refusal
    cannery.publish("D-41")
    expect ann.send(publication(ann, id)) fails e and e.message == refusal
    expect ann.send(withdrawal(ann, id)) fails e and e.message == refusal
    expect anonymous().send(withdrawal(ann, id)) fails e and e.kind is :signed_out
  })
}

test "a manager can't publish cans that they haven't seen, or withdraw a version that they haven't"
    with scenarios {
  play(() => {
    cannery = sample_cannery()
    (manager, id) = (cannery.manager, cannery.id("D-41"))
    late_publication = publication(manager, id)
    cannery.set_cleaned("B-3", true)
    expect manager.send(late_publication) fails e
      and e.message.starts_with("The trace or the notice has changed")

    cannery.publish("D-41")
    late_withdrawal = withdrawal(manager, id)
    cannery.publish("D-41")
    expect manager.send(late_withdrawal) fails e and e.code == "changed_elsewhere"
    cannery.withdraw("D-41")
    expect cannery.withdraw("D-41") fails e
      and e.message == "That notice has already been withdrawn."
  })
}

test "a notice needs some cans" with scenarios {
  play(() => {
    manager = sample_cannery().manager
    expect manager.send(publication(manager, "unused")) fails e
      and e.message.starts_with("No cans trace back")
  })
}

test "of two managers who publish at once, one is refused" with scenarios {
  play(() => {
    cannery = sample_cannery()
    id = cannery.id("D-41")
    managers = [copy cannery.manager, invited("max", :manager).0]
    call = publication(cannery.manager, id)
    simulate(only: [], () => {
      replies = tasks.map_index(2, i => managers[i].post_call(call))
      expect replies.count(reply => reply.status() == 200) == 1
    })

    expect cannery.ann.send(Server.notices.proposal(id)).versions == 1
  })
}

test "a notice is published once, even if the server crashes or its disk fails" with scenarios {
  set_time_limit(2m)
  play(() => {
    cannery = sample_cannery()
    call = publication(cannery.manager, cannery.id("D-41"))
    repeater = cannery.manager.with_header("idempotency-key", "first-notice")
    _ = simulate(() => repeater.post_call(call))
    _ = repeater.send(call)
    expect cannery.ann.send(Server.notices.proposal(cannery.id("D-41"))).versions == 1
  })
}
