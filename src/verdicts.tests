import server/scenarios { anonymous, kill, start, wait }
import ./main { play }
import ./sample { sample_cannery }
import ./shoppers

fn all_are(verdict: Verdict, numbers: [Int]) -> Bool {
  numbers.all(number => anonymous().send(Server.shoppers.check("{number}")).verdict == verdict)
}

test "the cans at each end of a range are recalled, and their neighbors aren't" with scenarios {
  play(() => {
    sample_cannery().publish("D-41")
    expect all_are(:recalled, [2000, 2499, 2500, 2899, 3500, 3799, 4500, 4699, 6000, 6099])
    expect all_are(:clear, [1000, 1999, 2900, 3499, 3800, 4499, 4700, 4999, 6100, 6999])
    expect all_are(:unknown, [-2000, 0, 999, 5000, 5999, 7000, Int.max_value()])
  })
}

test "a correction that catches more cans holds them until a manager widens the notice"
    with scenarios {
  play(() => {
    cannery = sample_cannery()
    cannery.publish("D-41")
    as_published = anonymous().send(Server.shoppers.notices())
    cannery.set_cleaned("B-6", false)
    expect anonymous().send(Server.shoppers.notices()) == as_published
    expect all_are(:being_checked, [3800, 4499, 4700, 4999])
    cannery.publish("D-41")
    expect all_are(:recalled, [3800, 4499, 4700, 4999])
  })
}

test "a batch that's recorded late, in a suspect tank, is never clear" with scenarios {
  play(() => {
    var cannery = sample_cannery()
    cannery.publish("D-41")
    expect all_are(:unknown, [7000, 8000])
    cannery.record(11, "C", false, ["D-40"], 7000, 7999)
    cannery.record(12, "C", true, ["D-40"], 8000, 8999)
    expect all_are(:being_checked, [7000]) and all_are(:clear, [8000])
  })
}

test "staff can't take a can off a notice by correcting or removing its batch" with scenarios {
  play(() => {
    cannery = sample_cannery()
    cannery.publish("D-41")
    cannery.set_cleaned("B-3", true)
    cannery.remove("B-9")
    expect all_are(:recalled, [2500, 3500, 4500, 6000])
    cannery.publish("D-41")
    expect all_are(:recalled, [2499])
      and all_are(:clear, [2500, 3500, 4500])
      and all_are(:unknown, [6000])
  })
}

test "withdrawing one notice leaves the cans that another covers recalled" with scenarios {
  play(() => {
    cannery = sample_cannery()
    cannery.publish("D-41")
    cannery.publish("D-42")
    expect anonymous().send(Server.shoppers.check("2500")).notices.size == 2
    cannery.withdraw("D-41")
    expect all_are(:clear, [2000]) and all_are(:recalled, [2500])
    expect anonymous().send(Server.shoppers.check("2500")).notices.map(it => copy it.id)
      == [cannery.id("D-42")]
  })
}

test "a notice lasts through a restart, and doesn't expire" with scenarios {
  play(() => {
    sample_cannery().publish("D-41")
    kill()
    wait(8760h)
    start([])
    expect all_are(:recalled, [2000]) and all_are(:clear, [1999]) and all_are(:unknown, [5000])
  })
}
