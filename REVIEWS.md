# Reviews

These are as they were written. Six of their eight bugs have since been fixed, and README.md gives the other two as limits: visits such as `1.2K` with no header, and the Map's folders with a dot. The owner has let the answers to their questions stand as the page gives them.

## 2027-01-08, of commit 8200676

Four bugs, all in scoring the matches or reading the lists. None was found in the rules or the downloads, given the lists as the page read them.

### What was tried

All of it was on the built page, in Chromium.

- 1,769 random moves with patterns, nested sections, twins and queries. For 178,633 requests, with tags, escapes and doubled slashes, "Try an address" agreed with both downloads' expressions on real PCRE2. A separate model of README.md's seven steps agreed too, leaving out unlisted addresses that a pattern might take. Nothing looped, and no old page or twin of one took two hops. There's still been no run on a real Apache or nginx.
- About 40 layouts of a list, and titles in several scripts.
- Double clicks, keys pressed in dialogs, undo across an edit of the lists, two tabs, full storage, damaged storage, and a project file saved, erased, cut short and opened again.
- Nine shapes of site with 5,000 pages. Opening took up to 2 seconds, a decision 0.7 and a screen 1.

### Bugs, worst first

**1. The wrong version or season is a strong match, and the page with the very same title is called different.**

    Old site                              New site
    /install.html,Install - Version 1     /v1/install,Install - Version 1
    /upgrade.html,Upgrade - Version 1     /v2/install,Install - Version 2
                                          /v2/upgrade,Upgrade - Version 2

- Right: `/v1/install` is the best match for `/install.html`, and no Version 2 page is strong. README.md says that pages whose titles have different numbers can't be.
- Seen: `/v2/install` is Strong, at 84. `/v1/install` is Weak, at 28, with "Different title" and "Different numbers". Confirming the strong matches sends both old pages to Version 2.
- Longer lists do it too. The old site had `/s1/ep1.html,Episode 1 - Season 1` and so on to episode 6. The new one had those six titles, ten more for Season 2, and three other pages. All six were strong matches for Season 2, with "Matching title".
- So do titles with no numbers. In a shop that went from 10 products for women and 7 for men to 9 and 11, beside 8 other pages, "Linen shirt - Women | Fernhill" was offered "Linen shirt - Men | Fernhill" first, as a "Matching title", ahead of its own title. "Canvas bag - Women", which had gone, was a strong match for the men's.

**2. A page whose line begins with `#` is dropped with no warning, so a live page is diverted.**

    Old site                  New site
    /blog/apples,Apples,5     Title,Address
    /blog/beans,Beans,4       Apples,/news/apples
                              Beans,/news/beans
                              #1 tip for ferns,/blog/fern-tip

Confirm the two strong matches.

- Right: the new site has 3 pages and `/blog/fern-tip` stays, or else the page warns of that line. SPEC.md says that no rule diverts a page on the new site.
- Seen: "2 pages", and no warning there or on the Rules screen. "Try an address" and both downloads send `/blog/fern-tip` to `/news/fern-tip`, which doesn't exist.
- On the old list, under the header `Title`, `Address`, `Visits`, the tabbed row `#MeToo at work`, `/metoo`, `9000` vanishes in the same way. The busiest page is never offered for matching.

**3. A "Previous page path" column is taken for the page's address, with no warning.**

    Old site                                        New site
    Previous page path,Page path,Page title,Views   /fruit/apples,Apples
    /,/apples.html,Apples,50                        /veg/beans,Beans
    /apples.html,/beans.html,Beans,5

Confirm the two strong matches.

- Right: the old pages are `/apples.html` and `/beans.html`. README.md says that a header picks the columns out of a wider report, and that the page warns of what it may have misread.
- Seen: the rules send `/` to `/fruit/apples` and `/apples.html` to `/veg/beans`, and don't forward `/beans.html`. The header `Source page,Title,Views,URL` is misread in the same way.

**4. With no header, visits that can't be read go into the title, with no warning.** The old list is `/a,Apples,1.2K`, `/b,Beans,900` and `/c,Corn,5`, a line each.

- Right: a warning for line 1, as README.md promises for a line that may have been misread. The same line gets one under a header.
- Seen: no warning. The busiest page is last in the queue, with 0 visits and the title "Apples, 1.2K". `1200.0` and `1,200 (57%)` go the same way.

### For the owner to decide

Each of these was seen, and could hurt. All but the last two are in README.md.

- **Should a twin ever go by way of its other form?** The ticket says never. With `/{name} → /{name}/` switched on and the section `/tag` sent to `/blog`, the unlisted `/tag` goes to `/tag/` and then to `/blog`.
- **Should a listed twin follow its other form's own decision?** Confirm `/tag/ferns/` to `/plants/ferns`, and send `/tag` to `/blog`. If the report also lists `/tag/ferns`, that goes to `/blog`, and never comes up as unmatched. It's what the ticket complained of.
- **Should a live page's twin be forwarded?** With `/blog/{name}/ → /news/{name}` in the rules and `/blog/live` on the new list, `/blog/live/` goes to `/news/live`, which doesn't exist. The Rules screen's warning says only that listed pages are left alone.
- **Should patterns be named beside an unshared section too?** With `/tag/{name} → /topic/{name}` in the rules and `/tag` sent to `/blog` or retired, the Sections screen says "Covers unlisted addresses too". But the unlisted `/tag/q` goes to `/topic/q`, which doesn't exist.
- **Should more parameters be forgiven?** With `/?p=7` confirmed, `/?p=7&srsltid=a` and `/?p=7&_gl=1` aren't forwarded, though Google adds both to links. With `/shop.php?cat=2&id=5` confirmed, `/shop.php?id=5&cat=2` goes where `/shop.php` does.
- **Should `/c%2B%2B` follow `/c++`?** It isn't forwarded, and nor is `/my%2Dpage` for `/my-page`.
- **Should unquoted thousands get a warning?** `/a,Apples,1,320`, `/b,Beans,2,400` and `/c,Corn,5` are read as 320, 400 and 5 visits with none, since most lines are cut alike.
- **Should these be strong matches?** "C++ course" → "C# course" is, and so is `/docs/v1/install → /docs/v2/install`.
- **Should the order of a title's words count?** "PDF to Word" → "Word to PDF" is strong, with "Matching title".
- **Should a damaged project file get a notice?** One with `"choices"` misspelled opens without any of its pages' decisions, and says nothing. The same damage in the browser's storage counts as unreadable.

## 2027-01-08, a second review, of commit 6204bb6

Four more bugs. The code hasn't changed since the review above, so its four are still there, and aren't repeated here.

### What was tried

All of it was on the built page, in Chromium, with real clicks and keys.

- The ticket's seven cases, through "Try an address" and both downloads' expressions. All held. Case 5's saved work was tried only as this page saves it, and there's still been no run on a real Apache or nginx.
- Switching a pattern off and then working on, the search box, undo inside a field, keys in an open menu, the Map, both spreadsheets, and widths of 390 and 1,280 pixels.
- About 25 more lists, with tabs, line breaks, markup and formulas in their cells, and about 20 sets of pages that look alike.
- 2,250 random clicks and keys on the example. Nothing panicked, the totals always added up, and a reload kept them.
- Lists of 3 MB and 6 MB. The page said when it couldn't save, and its project file was whole.
- Sites of 5,000 pages with up to 2,500 patterns. The times are in the last question below.

### Bugs, worst first

**1. A pattern that was switched off comes back when one pair is confirmed in its other form.** The old pages are `/news/apples/`, `/news/pears/`, `/news/plums/` and `/news/figs`. The new ones are `/blog/apples`, `/blog/pears`, `/blog/plums` and `/blog/figs`. Confirm the first three to their namesakes, and switch off `/news/{name}/ → /blog/{name}`. There are 3 rules, and `/news/login` isn't forwarded. Now confirm `/news/figs` to `/blog/figs`.

- Right: 4 rules, and `/news/login` still isn't forwarded. README.md says that a pattern catches both forms of its shape, and that one which you switched off stays off.
- Seen: 1 rule, with no notice. Its line in the nginx download is the very one that was switched off. "Try an address" and both downloads send `/news/login` and `/news/login/` to `/blog/login`, which doesn't exist. The Patterns screen has it twice: switched off with the slash, and "In the rules" without.
- The ticket's case 3 ends the same way if `/news/kale` and `/blog/kale` are then listed and confirmed.
- With all four pairs confirmed and `/news/live` on the new list, "Use a rule for each pair instead" only swaps one form of the pattern for the other.

**2. Pressing Tab after pasting a list with commas changes its last address, with no warning, so a live page is diverted.**

    Old site                 New site
    /blog/apples,Apples,5    /news/apples,Apples
    /blog/beans,Beans,4      /news/beans,Beans
                             /blog/tips,Tips

Paste the new list, and press Tab, as if to reach the button. That types a tab, which can't be seen. Match the pages, and confirm the two strong matches.

- Right: `/blog/tips` stays, or else the page warns of line 3. SPEC.md says that no rule diverts a page on the new site, and README.md that the page warns of a line that may have been misread.
- Seen: "3 pages" and no warning, so checking the count, as README.md advises, doesn't help. "Try an address" and both downloads send `/blog/tips` to `/news/tips`, which doesn't exist. A header row makes no difference.
- On the old list, a last line of `/c,Corn,900` becomes the address `/c,Corn,900`, with no title and 0 visits.
- A valid CSV file does it too, with no key pressed, if a quoted title has a tab in it: `/blog/tips,"Tips<tab>and tricks"`.

**3. A column that only mentions visits is read in place of "Pageviews", with no warning.**

    Page path,Page title,Pageviews,Total time spent by visitors (in seconds)
    /a,Apples,1000,3000
    /b,Beans,10,9000

- Right: Apples has 1,000 visits and comes first, and Beans has 10. SPEC.md has her work down from the busiest page, and README.md says that a header picks the columns out of a wider report.
- Seen: "12,000 visits", with Beans first at 9,000 and Apples at 3,000. Those are the seconds.
- "Pages per visit" is taken for the visits in the same way, and a "Subtitle" column that comes before "Title" is taken for the title.

**4. The Map gives a section's visits to another if its name has a dot.** The old list is `/v1.0/a,A,100`, `/v1.0/b,B,100`, `/v2/a,C,1`, `/v2.1/a,D,50` and `/v2.1/b,E,50`, a line each. The new list is `/x`.

- Right: `/v1.0` has 200 visits and `/v2.1` has 100, as the Sections screen says, and `/v2` has 1. README.md says that the Map shows what became of each section.
- Seen: "Top level 200" and "/v2 101".
- The Map also counts `/tag.html` in `/tag`, which README.md says doesn't have it. The rules aren't affected.

### For the owner to decide

Each of these was seen, and could hurt.

- **Should a different folder stop a match from being strong?** With no titles, `/women/shirts → /men/shirts` and `/docs/1/install → /docs/2/install` are strong. So is `/course/1/quiz → /course/2/quiz`, when both are titled "Quiz".
- **Should these titles be strong matches?** "Hepatitis A" → "Hepatitis" is. So are "3rd Annual Spring Plant Fair" → "4th Annual Spring Plant Fair", and "2023年度 決算 報告 資料" → the same for 2024, where each page keeps its name. README.md says that a number within a word isn't compared, but that's how Japanese writes a year.
- **Should a crawler's "Status Code" column count?** A row of the new list with 404 or 301 is taken for a live page. So a missing page can be a strong match, and an old page can count as "Same address" and get no rule.
- **Should a "Hostname" column count?** Rows for `example.com` and `shop.example.com` are read as one site, and the same path on both is merged as a repeat. Whole URLs on a second host are refused.
- **Should `//example.com/a` be read as a URL?** It's read as the path `/example.com/a`, with no warning, so confirming it doesn't forward `/a`.
- **Should a quoted cell be allowed a line break?** Under `Address,Title,Description,Visits`, a page whose description has one gets 0 visits. The only warning is that the next line has no address.
- **Should the search put an address's twin first?** With `/about/team/` listed before `/about/`, typing `/about` and Enter confirms `/about/team/`. Pasting `https://example.com/about` finds nothing. Clicking the empty box and pressing Enter confirms the first new page.
- **Does a site with very many patterns need to be quicker?** With 5,000 pages on each side, a decision took 1 second with 500 patterns, and 4 with 2,500. With 2,000 and another 20 waiting, the Rules screen took 19 seconds to open.
