import ./helpers { plan_of_pairs }
import ./learn { learn }

test "a pattern's id has the form that saved work holds" {
  (pairs, id) = each(
    (["/blog/a.html > /news/a", "/blog/b.html > /news/b"], "/blog/?.html /news 1"),
    (["/a/ > /en/a", "/b/ > /en/b"], "/?/ /en 0"),
    (["/2019/05/a > /blog/2019/a/", "/2020/06/b > /blog/2020/b/"], "/#/#/? /blog 0 2 /"),
    (["/shop/tools/a > /café", "/shop/tools/é > /café"], "/shop/?/? /caf%C3%A9"),
  )
  expect learn(plan_of_pairs(pairs.map(it => Text(it)))).map(it => it.id) == [id]
}
