// What a scene starts from. `set_up_board` gives a Board, with its four people. Each `…_trail`
// gives just a ranger, as the empty `set_up_trail` in trail.tests does.
import test_tabs { BrowserTab }
import server/scenarios { TestClient }
import ../share/miles { Mile, Span }
import ../share/walks { Walk }
import ../share/water { Flow }
import ./account { joined }
import ./people { invited }
import ./positions { northbound, set_walk }
import ./reports { post_report }
import ./springs { add_spring, unlist }
import ./trail { set_up_trail }

// ## A board with a tree and a closure to follow up

// Rae is a ranger. `tree` and `closure` are ids.
pub data Board {
  rae: TestClient,
  ann: TestClient,
  bo: TestClient,
  cy: TestClient,
  tree: Text,
  closure: Text,
}

// Three springs are flowing today, and Ann is going north from mile 20. Bo saw a tree on
// January 30, and Rae or Bo saw that miles 36 to 40.5 were closed on February 20.
pub fn set_up_board(is_bos_closure: Bool = false, tree_mile: Mile = 27) -> Board {
  _ = set_up_trail()
  (rae, ann, bo, cy) = (invited("rae", :ranger).0, joined("ann"), joined("bo"), joined("cy"))
  springs: [(Text, Mile)] = [("Willow Seep", 24.2), ("Cold Creek", 38), ("Pipe Spring", 71.3)]
  for (name, mile) in springs {
    _ = post_report(rae, :water(add_spring(rae, name, mile), :flowing))
  }

  set_walk(ann, northbound)
  tree = post_report(bo, :fallen_tree(tree_mile), days_ago: 30, remark: "Big pine")
  closure = if is_bos_closure {
    post_report(bo, :closure(Span.between(36, 40.5)), days_ago: 9, remark: "Bridge out")
  } else {
    post_report(rae, :closure(Span.between(36, 40.5)), days_ago: 9)
  }

  Board { rae, ann, bo, cy, tree, closure }
}

// Bo typed 72.0 for his tree's mile.
pub fn set_up_mistake() -> Board { set_up_board(tree_mile: 72) }

// ## A trail with springs in every condition

// Each has its name and mile, and its reports with how many days ago they were seen.
const sample_springs: List<(Text, Mile, List<(Flow, Int)>)> = [
  ("Pipe Spring", 71.3, [(:flowing, 0)]),
  ("Bear Spring", 8.4, [(:flowing, 1)]),
  ("Willow Seep", 24.2, [(:dry, 5), (:flowing, 2)]),
  ("Coyote Tank", 32.5, [(:dry, 1), (:flowing, 4)]),
  ("Cold Creek", 38, [(:flowing, 7)]),
  ("Lost Spring", 51.7, [(:flowing, 8)]),
  ("Miner's Well", 57.6, []),
]

// Sets up the trail with those springs and some other reports, and returns a ranger.
pub fn set_up_busy_trail() -> TestClient {
  (ranger, bo) = (set_up_trail(), joined("bo"))
  for (name, mile, seen) in sample_springs {
    id = add_spring(ranger, name, mile)
    for (flow, days_ago) in seen { _ = post_report(bo, :water(id, flow), days_ago) }
  }

  _ = post_report(bo, :fallen_tree(27), days_ago: 30)
  _ = post_report(ranger, :closure(Span.between(36, 40.5)))
  _ = post_report(bo, :tip(39), remark: "Good camp")
  _ = post_report(bo, :tip(22), days_ago: 8, remark: "Old news")
  _ = bo.send(Server.reports.withdraw(post_report(bo, :fallen_tree(23))))

  capped = add_spring(ranger, "Capped Well", 55)
  _ = post_report(bo, :water(capped, :flowing))
  unlist(ranger, capped)
  ranger
}

// The same trail with its closure withdrawn, so that Cold Creek is dependable.
pub fn set_up_open_trail() -> TestClient {
  ranger = set_up_busy_trail()
  reopen_trail(ranger)
  ranger
}

pub fn reopen_trail(ranger: TestClient) {
  for report in ranger.send(Server.reports.log(:everyone, "")).reports {
    if report.finding is :closure(_) { _ = ranger.send(Server.reports.withdraw(report.id)) }
  }
}

// Opens the first screen for Ann, who is on this walk.
pub fn looking_ahead(walk: Walk) -> BrowserTab {
  ann = joined("ann")
  set_walk(ann, walk)
  ann.open_tab("/")
}
