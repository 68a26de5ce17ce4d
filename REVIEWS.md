# Reviews

## 2027-01-08, of commit 8200676

Four bugs, all in scoring the matches or reading the lists. None was found in the rules or the downloads, given the lists as the page read them.

### What was tried

All of it was on the built page, in Chromium.

- 1,769 random moves with patterns, nested sections, twins and queries. For 178,633 requests, with tags, escapes and doubled slashes, "Try an address" agreed with both downloads' expressions on real PCRE2. A separate model of README.md's seven steps agreed too, leaving out unlisted addresses that a pattern might take. Nothing looped, and no old page or twin of one took two hops. There's still been no run on a real Apache or nginx.
- About 40 layouts of a list, and titles in several scripts.
- Double clicks, keys pressed in dialogs, undo across an edit of the lists, two tabs, full storage, damaged storage, and a project file saved, erased, cut short and opened again.
- Nine shapes of site with 5,000 pages. Opening took up to 2 seconds, a decision 0.7 and a screen 1.

### Bugs, worst first

**1. The wrong version or season is a strong match, and the page with the very same title is called different.**

    Old site                              New site
    /install.html,Install - Version 1     /v1/install,Install - Version 1
    /upgrade.html,Upgrade - Version 1     /v2/install,Install - Version 2
                                          /v2/upgrade,Upgrade - Version 2

- Right: `/v1/install` is the best match for `/install.html`, and no Version 2 page is strong. README.md says that pages whose titles have different numbers can't be.
- Seen: `/v2/install` is Strong, at 84. `/v1/install` is Weak, at 28, with "Different title" and "Different numbers". Confirming the strong matches sends both old pages to Version 2.
- Longer lists do it too. The old site had `/s1/ep1.html,Episode 1 - Season 1` and so on to episode 6. The new one had those six titles, ten more for Season 2, and three other pages. All six were strong matches for Season 2, with "Matching title".
- So do titles with no numbers. In a shop that went from 10 products for women and 7 for men to 9 and 11, beside 8 other pages, "Linen shirt - Women | Fernhill" was offered "Linen shirt - Men | Fernhill" first, as a "Matching title", ahead of its own title. "Canvas bag - Women", which had gone, was a strong match for the men's.

**2. A page whose line begins with `#` is dropped with no warning, so a live page is diverted.**

    Old site                  New site
    /blog/apples,Apples,5     Title,Address
    /blog/beans,Beans,4       Apples,/news/apples
                              Beans,/news/beans
                              #1 tip for ferns,/blog/fern-tip

Confirm the two strong matches.

- Right: the new site has 3 pages and `/blog/fern-tip` stays, or else the page warns of that line. SPEC.md says that no rule diverts a page on the new site.
- Seen: "2 pages", and no warning there or on the Rules screen. "Try an address" and both downloads send `/blog/fern-tip` to `/news/fern-tip`, which doesn't exist.
- On the old list, under the header `Title`, `Address`, `Visits`, the tabbed row `#MeToo at work`, `/metoo`, `9000` vanishes in the same way. The busiest page is never offered for matching.

**3. A "Previous page path" column is taken for the page's address, with no warning.**

    Old site                                        New site
    Previous page path,Page path,Page title,Views   /fruit/apples,Apples
    /,/apples.html,Apples,50                        /veg/beans,Beans
    /apples.html,/beans.html,Beans,5

Confirm the two strong matches.

- Right: the old pages are `/apples.html` and `/beans.html`. README.md says that a header picks the columns out of a wider report, and that the page warns of what it may have misread.
- Seen: the rules send `/` to `/fruit/apples` and `/apples.html` to `/veg/beans`, and don't forward `/beans.html`. The header `Source page,Title,Views,URL` is misread in the same way.

**4. With no header, visits that can't be read go into the title, with no warning.** The old list is `/a,Apples,1.2K`, `/b,Beans,900` and `/c,Corn,5`, a line each.

- Right: a warning for line 1, as README.md promises for a line that may have been misread. The same line gets one under a header.
- Seen: no warning. The busiest page is last in the queue, with 0 visits and the title "Apples, 1.2K". `1200.0` and `1,200 (57%)` go the same way.

### For the owner to decide

Each of these was seen, and could hurt. All but the last two are in README.md.

- **Should a twin ever go by way of its other form?** The ticket says never. With `/{name} → /{name}/` switched on and the section `/tag` sent to `/blog`, the unlisted `/tag` goes to `/tag/` and then to `/blog`.
- **Should a listed twin follow its other form's own decision?** Confirm `/tag/ferns/` to `/plants/ferns`, and send `/tag` to `/blog`. If the report also lists `/tag/ferns`, that goes to `/blog`, and never comes up as unmatched. It's what the ticket complained of.
- **Should a live page's twin be forwarded?** With `/blog/{name}/ → /news/{name}` in the rules and `/blog/live` on the new list, `/blog/live/` goes to `/news/live`, which doesn't exist. The Rules screen's warning says only that listed pages are left alone.
- **Should patterns be named beside an unshared section too?** With `/tag/{name} → /topic/{name}` in the rules and `/tag` sent to `/blog` or retired, the Sections screen says "Covers unlisted addresses too". But the unlisted `/tag/q` goes to `/topic/q`, which doesn't exist.
- **Should more parameters be forgiven?** With `/?p=7` confirmed, `/?p=7&srsltid=a` and `/?p=7&_gl=1` aren't forwarded, though Google adds both to links. With `/shop.php?cat=2&id=5` confirmed, `/shop.php?id=5&cat=2` goes where `/shop.php` does.
- **Should `/c%2B%2B` follow `/c++`?** It isn't forwarded, and nor is `/my%2Dpage` for `/my-page`.
- **Should unquoted thousands get a warning?** `/a,Apples,1,320`, `/b,Beans,2,400` and `/c,Corn,5` are read as 320, 400 and 5 visits with none, since most lines are cut alike.
- **Should these be strong matches?** "C++ course" → "C# course" is, and so is `/docs/v1/install → /docs/v2/install`.
- **Should the order of a title's words count?** "PDF to Word" → "Word to PDF" is strong, with "Matching title".
- **Should a damaged project file get a notice?** One with `"choices"` misspelled opens without any of its pages' decisions, and says nothing. The same damage in the browser's storage counts as unreadable.
