fn taking(number: Int, hours: mission.RigHours) -> Test {
  Test { number, title: "", hours, exercises: [] }
}

fn best_of(goals: List<Goal>, hours: Size) -> (List<Int>, Int, Int) {
  plan = Frontier(goals).best(hours)
  (plan.tests.map(test => test.number).sorted(), plan.hours, plan.points)
}

test "a shared test is paid for once" {
  (shared, left, right) = (taking(1, 6), taking(2, 1), taking(3, 1))
  goals: List<Goal> = [
    Goal { points: 3, needs: [shared, left] },
    Goal { points: 3, needs: [shared, right] },
  ]
  expect best_of(goals, 8) == ([1, 2, 3], 8, 6)
}

test "a test that two goals give different titles is still paid for once" {
  goals = ["Descent", "Powered descent"].map(title => {
    Goal { points: 3, needs: [Test { ..taking(1, 3), title }] }
  })

  expect best_of(goals, each(3, 6)) == ([1], 3, 6)
}

test "no hours go to half of a goal" {
  goals: List<Goal> = [Goal { points: 5, needs: [taking(1, 2), taking(2, 2)] }]
  expect best_of(goals, 3) == ([], 0, 0)
  expect best_of(goals, 4) == ([1, 2], 4, 5)
}

test "the best rate of points per hour isn't always the best plan" {
  goals: List<Goal> = [
    Goal { points: 3, needs: [taking(1, 1)] },
    Goal { points: 5, needs: [taking(2, 4)] },
  ]
  expect best_of(goals, 4) == ([2], 4, 5)
}

test "with nothing to win, nothing is run" { expect best_of([], 100) == ([], 0, 0) }

type Pick = Int where 0 <= it <= 5
type Small = Int where 0 <= it <= 20

test "the search agrees with trying every set" (rows: List<(Small, Pick, Pick)>, hours: Small) {
  tests = List.filled_by(6, at => taking(at, [1, 2, 2, 3, 5, 8][at]))
  goals = rows.map(((points, a, b)) => {
    Goal { points, needs: [tests[a], Test { ..tests[b], title: "Worth {points}" }] }
  })

  var most = (0, 0)
  for bits in 0..64 {
    chosen = tests.filter(test => (bits >> test.number) & 1 == 1)
    spent = chosen.sum(test => test.hours)
    won = rows.sum(((points, a, b)) => if chosen.has(tests[a]) and chosen.has(tests[b]) {
      points
    } else {
      0
    })

    if spent <= hours { most = max(most, (won, -spent)) }
  }

  plan = Frontier(goals).best(hours)
  expect (plan.points, -plan.hours) == most
}
