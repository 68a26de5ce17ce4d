import ./helpers { at, plan_of }

const old_list = "/a,1\n/b,20\n/c,300\n/d,4000\n/e,50000"

test "each old page is counted under one status" {
  plan = plan_of(old_list, "/a\n/x", ["/b > /x", "/c"])
  expect plan.tallies().map(it => "{it.status.name} {it.pages} {it.visits}")
    == ["forwarded 1 20", "unchanged 1 1", "retired 1 300", "unmatched 2 54000"]
  expect plan.unmatched().map(page => page.address) == [at("/e"), at("/d")]
}

test "a page is unmatched again if its partner leaves the new list" {
  plan = plan_of(old_list, "/y", ["/b > /x"])
  expect plan.status(at("/b")) == :unmatched and plan.partner(at("/b")) is none
}

test "a page is no longer forwarded once its own address joins the new list" {
  plan = plan_of(old_list, "/x\n/b", ["/b > /x"])
  expect plan.status(at("/b")) == :unchanged and plan.partner(at("/b")) is none
}
