import ./helpers { Move, plan_of, plan_of_moves }

test "small bands are merged, but the retired pages keep their own band" {
  list = List.filled_by(12, n => "/folder{n}/page,{100 - n}").join("\n")
  drawn = flow_map(plan_of("{list}\n/gone,1", list, ["/gone"]))
  expect (drawn.left[0].name, drawn.left[0].amount) == ("Others", 91 + 90 + 89 + 1)
  expect drawn.left.size == 10 and drawn.right.last()?.name == "Retired"
}

test "the ribbons carry every page, and fill each band from top to bottom" (moves: List<Move>) {
  plan = plan_of_moves(moves)
  drawn = flow_map(plan)
  expect drawn.ribbons.sum(ribbon => ribbon.amount) == plan.old_pages.size
  for band in drawn.left {
    expect_filled(
      band,
      drawn.ribbons.filter(it => it.route.from == band.name).map(it => (it.from_top, it.height)),
    )
  }

  for band in drawn.right {
    expect_filled(
      band,
      drawn.ribbons.filter(it => it.route.to == band.name).map(it => (it.to_top, it.height)),
    )
  }
}

fn expect_filled(band: Band, ends: [(F64, F64)]) {
  var reached = band.top
  for (top, height) in ends {
    expect (top - reached).abs() < 0.001
    reached += height
  }

  expect (band.top + band.height - reached).abs() < 0.001
}
