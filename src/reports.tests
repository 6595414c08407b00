import tasks
import server/scenarios { TestClient, anonymous, kill, start, wait }
import ./account { joined }
import ./main { play }
import ./springs { add_spring, unlist }
import ./trail { set_up_trail }

with scenarios

// Posts what was seen this many days before the scene began.
pub fn post_report(
  writer: TestClient,
  finding: Finding,
  days_ago: Int = 0,
  remark: Str = "",
) -> Text {
  writer.send(Server.reports.post(finding, day_before_scene(days_ago), remark))
}

fn day_before_scene(days: Int) -> Date {
  Date { year: 2027, month: 3, day: 1 }.plus_days(-days) else panic("too long ago")
}

fn logged(reader: TestClient, writers: Writers = :everyone) -> List<Posted> {
  reader.send(Server.reports.log(writers, "")).reports
}

test "a report that can't be true is refused, with the reason" {
  play(() => {
    (ranger, ann) = (set_up_trail(), joined("ann"))
    gone = add_spring(ranger, "Old Well", 5)
    unlist(ranger, gone)
    mistakes: [(Finding, Int, Str)] = [
      (:fallen_tree(3), -1, "That day hasn't come yet on the trail."),
      (:fallen_tree(3), 366, "That's more than a year ago."),
      (:closure(Span.between(110, 120.1)), 0, "The trail ends at mile 120.0."),
      (:tip(3), 0, "Say what the next hiker should know."),
      (:water("mirage", :flowing), 0, "There's no such spring."),
      (:water(gone, :flowing), 0, "The rangers no longer list that spring."),
    ]

    for (finding, days_ago, reason) in mistakes {
      expect post_report(ann, finding, days_ago) fails e and e.message == reason
    }

    expect logged(ann).is_empty()
  })
}

test "a day begins at midnight on the trail, and not in UTC" {
  play(() => {
    ranger = set_up_trail()
    wait(22h)  // It's now 23:00 on the trail, and 07:00 on the next day in UTC.
    expect post_report(ranger, :fallen_tree(3), days_ago: -1) fails e and e.kind is :invalid
    wait(1h)
    _ = post_report(ranger, :fallen_tree(3), days_ago: -1)
  })
}

test "only its writer or a ranger can withdraw a report, which then only its writer sees" {
  play(() => {
    (ranger, ann, bo) = (set_up_trail(), joined("ann"), joined("bo"))
    seep = add_spring(ranger, "Willow Seep", 20)
    withdrawing = Server.reports.withdraw(post_report(ann, :water(seep, :dry)))
    expect [ranger, ann, bo].map(reader => logged(reader)[0].may_withdraw) == [true, true, false]
    expect bo.send(withdrawing) fails e
      and e.message == "Only its writer or a ranger can withdraw a report."
    expect anonymous().send(withdrawing) fails e and e.kind is :signed_out

    how = each(Withdrawal.by_writer, Withdrawal.by_ranger)
    if how is :by_writer { ann.send(withdrawing) } else { ranger.send(withdrawing) }
    expect logged(ann, :mine)[0].withdrawal == how
    expect logged(bo).is_empty() and logged(bo, :mine).is_empty() and logged(ranger).is_empty()
    expect bo.send(Server.reports.about_spring(seep, "")).reports.is_empty()
  })
}

test "a writer and a ranger can withdraw a report at the same moment" {
  play(() => {
    people = [set_up_trail(), joined("ann")]
    withdrawing = Server.reports.withdraw(post_report(people[1], :fallen_tree(3)))
    simulate(only: [], () => {
      expect tasks.map_index(2, i => people[i].post_call(withdrawing).status()) == [200, 200]
    })

    expect logged(people[0]).is_empty()
  })
}

test "a report is saved once, even if the server crashes or its disk fails" {
  play(() => {
    ranger = set_up_trail()
    same_call = ranger.with_header("idempotency-key", "first-report")
    posting = Server.reports.post(:fallen_tree(3), day_before_scene(0), "")
    _ = simulate(() => same_call.post_call(posting))
    _ = same_call.send(posting)
    kill()
    start([])
    expect logged(ranger).size == 1
  })
}

test "the log's second page starts where the first one ends" {
  play(() => {
    ranger = set_up_trail()
    for number in 1..=27 { _ = post_report(ranger, :tip(3), remark: "{number}") }
    first = ranger.send(Server.reports.log(:everyone, ""))
    expect first.reports.size == 25 and first.reports[0].remark == "27"
    second = ranger.send(Server.reports.log(:everyone, first.next else ""))
    expect second.reports.map(it => it.remark) == ["2", "1"] and second.next is none
  })
}
