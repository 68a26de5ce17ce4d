import ./helpers { archive_site, at, plan_of, relaunched_site }

const old_list = "/a,1\n/b,20\n/c,300\n/d,4000\n/e,50000"

test "each old page is counted under one status" {
  plan = plan_of(old_list, "/a\n/x", ["/b > /x", "/c"])
  expect plan.tallies().map(it => "{it.status.name} {it.pages} {it.visits}")
    == ["forwarded 1 20", "unchanged 1 1", "retired 1 300", "unmatched 2 54000"]
  expect plan.unmatched().map(page => page.address) == [at("/e"), at("/d")]
}

test "a page is unmatched again if its partner leaves the new list" {
  plan = plan_of(old_list, "/y", ["/b > /x"])
  expect plan.status(at("/b")) == :unmatched and plan.partner(at("/b")) is none
}

test "a page is no longer forwarded once its own address joins the new list" {
  plan = plan_of(old_list, "/x\n/b", ["/b > /x"])
  expect plan.status(at("/b")) == :unchanged and plan.partner(at("/b")) is none
}

fn counts(plan: Plan) -> List<Text> {
  plan.tallies().filter(it => it.pages > 0).map(it => "{it.status.name} {it.pages} {it.visits}")
}

test "a page follows its own decision, or else the innermost section that has it" {
  sections: List<Text> =
    each(["/forum > /community", "/forum/private/"], ["/forum/private/", "/forum > /community"])
  plan = plan_of(archive_site, relaunched_site, ["/forum/private/rules > /"], sections)
  expect counts(plan) == ["forwarded 3 63", "retired 1 2", "unmatched 7 104"]
  expect plan.partner(at("/forum/viewtopic.php?t=1")) == at("/community")
  expect plan.partner(at("/forum/private/rules")) == at("/")
  expect plan.status(at("/forum/private/staff")) == :retired
  expect not plan.unmatched().any(page => page.address.encoded().starts_with("/forum"))
}

test "a section leaves a page on the new list where it is" {
  plan = plan_of("/tag/a\n/tag/b", "/blog\n/tag/b", sections: ["/tag > /blog"])
  expect plan.status(at("/tag/a")) == :forwarded and plan.status(at("/tag/b")) == :unchanged
  expect plan.sections.map(it => it.is_shared) == [true]
}

test "a section's decision is set aside while it has no old page, or its destination has gone" {
  plan = plan_of(archive_site, relaunched_site, sections: [each("/shop > /", "/tag > /gone")])
  expect plan.sections.is_empty() and plan.unmatched().size == 11
}

test "a page follows the section around it while a decision that's nearer is set aside" {
  plan = plan_of(
    archive_site,
    relaunched_site,
    ["/tag/roses/ > /gone"],
    ["/tag/ferns > /gone", "/tag > /blog"],
  )
  expect plan.partner(at(each("/tag/roses/", "/tag/ferns/page/2/"))) == at("/blog")
}
