# Redirect Mapper

When a website is relaunched, links to its old pages break unless each one is forwarded. This web page helps the site's editor pair the old pages with the new ones. It then condenses those pairs into a short list of forwarding rules for Apache 2.4, nginx or a spreadsheet. It has no server, and saves your work in the browser.

## Getting started

You need Stet, the language that it's written in, and Node 22.15 or later. Run this in the project's folder, and open http://127.0.0.1:8080.

    stet run --watch

1. Paste these lines under **Old site**. Each has an address, a title and a number of visits.

   ```
   /blog/apples.html,Apples,500
   /blog/beans.html,Beans,300
   /blog/corn.html,Corn,200
   /blog/sale.html,Spring sale,40
   /about-us.html,About us,90
   ```

2. Paste these under **New site**, and press **Match the pages**.

   ```
   /journal/apples,Apples
   /journal/beans,Beans
   /journal/corn,Corn
   /our-story,About us
   ```

3. Four pages each have a *strong* match, which is a new page that scores well and has no close rival. Press **Review 4 strong matches**, read the pairs, and press **Confirm 4 strong matches**.
4. Only "Spring sale" is left, and it has no successor. Press **Retire this page**, and then **See the rules**.
5. The Rules screen says "4 confirmed pairs in 3 rules". In order, they leave `/blog/sale.html` alone, send `/about-us.html` to `/our-story`, and send `/blog/{name}.html` to `/journal/{name}`. The last is a *pattern*, which was learned from your pairs, and the first is an exception to it.
6. Press **nginx**, and then **Download**. The file says where to put it, and has these three lines:

   ```
   "~^/+blog/+sale\.html(?:\?|$)" "";
   "~^/+about-us\.html(?:\?|$)" "/our-story";
   "~^/+blog/+([\w-]+)\.html(?:\?|$)" "/journal/$1";
   ```

On a larger site, such as the plant nursery's that the first screen offers, you'll use all six screens. Every decision can be undone.

- **Match** works down from the busiest unmatched page. Confirm one of up to three suggestions (keys 1 to 3), search for another page, skip it (J) or retire it (R).
- **Sections** sends or retires a whole [section](#sections) at once, such as `/tag`.
- **Patterns** previews what each [pattern](#patterns) would catch, and has a switch for it.
- **All pages** and **Map** show what became of each page and each top folder.
- **Rules** has the ordered rules, a field to try an address on them, and the downloads.

The Project menu edits the lists, or saves everything as a file for another browser.

## What is proved and what is only tested

Stet's compiler has proved these, for any two lists and any decisions:

- Every confirmed old address goes to exactly its chosen page, in one hop.
- No page on the new site's list is diverted, and no rule forms a loop.
- An old page that's retired or unmatched isn't forwarded, even if a pattern fits it.
- Confirming in bulk never takes a weak match, so that page stays unmatched.

These are only tested:

- **The downloads haven't been run on a real Apache or nginx,** so try them on a staging site. The proofs assume that a server obeys the first rule that catches an address (`follow` in [rules.stet](site/src/rules.stet)). The tests replay the files on small models of the two servers, with requests that are spelled and tagged in many ways.
- Reading the lists is only tested, and every proof starts from the lists as they were read. A new page that was misread has no protection, so read what the page says beside each list.
- Scoring the matches is only tested. A strong match may be the wrong page, so read the pairs before you confirm them in bulk.
- All that the page draws and saves is only tested, and so is that each button calls the right function with the current lists and decisions.

No proof rules out a panic, since indexes and sums that the compiler can't prove safe are checked as the page runs. [The full rules](#the-full-rules) say which of the others are proved.

## Limits to know before you publish

### A line can be misread

The separator is a guess, and the page can't tell if most lines are cut in the same wrong way. Use tabs or quotes if your addresses have commas or semicolons. If at least half the lines are like `"Pots, large";/a;5`, the list is cut at commas, so there's no page, and each line is named as having no address.

These are misread with no warning:

- Spaces aren't a separator. `/a  About us  1,200` is read as the address `/a%20%20About%20us%20%201`, with 200 visits.
- With no header, visits that aren't a whole number go into the title. So `/a,Apples,1.2K` is "Apples, 1.2K" with 0 visits, and `1200.0` goes the same way.
- `v1.2/docs` is read as `/docs`, and `//example.com/a` as `/example.com/a`.
- If most lines have a tab, as they do once you've selected them all and pressed Tab, a line such as `/a,Apples` is all taken for the address. A tab within an address cuts it short.
- A line break ends a page's line even within quotes, so its later cells are lost. Only the next line gets a warning.
- A "Status Code" or "Hostname" column isn't read. So a row of the new list counts as a live page even if it says 404, and the same path on two hosts is one page.

### A match can be wrong

- Which part of a title is the site's name can only be guessed. So "Shirt - Women" can have "Shirt - Men" as a "Matching title". That's a strong match if the women's page has gone, or has another name in its address.
- A number that's part of a word isn't compared as a number, and symbols, the order of words and an "A" don't count. So any of these may be strong: `/docs/v1/install → /docs/v2/install`, "3rd Annual Fair" → "4th Annual Fair", "C++ course" → "C# course", "PDF to Word" → "Word to PDF" and "Hepatitis A" → "Hepatitis".
- Another folder doesn't stop a match from being strong, as in `/women/shirts → /men/shirts` or `/course/1/quiz → /course/2/quiz`.
- In the search, Enter confirms the first result, even if the box was only clicked. A whole URL finds nothing if its final slash differs from the list's.

### The rules may catch more or less than you expect

- The new site is taken to replace the old one on the same host, so the rules have only paths. They know nothing of your server's other redirects.
- A pattern in the rules, or an unshared section's rule, also forwards addresses that are on neither list, including pages that you add to the site later. A pattern may send those to a page that doesn't exist. Putting a page on the new list protects it, so that list should be complete. The page warns you if the new site already has pages of a pattern's shape.
- Only the listed [spelling](#addresses) is forwarded. `/About` and `/about` are two addresses, as are `/my%2Dpage` and `/my-page`, or `/c%2B%2B` and `/c++`.
- Apart from tracking tags, a listed query is matched exactly and in order. So `/shop.php?cat=2&id=5` doesn't match `/shop.php?id=5&cat=2`. Nor can it have a stray `%`, so if you list `?off=50%25`, a link that says `?off=50%` goes where its path does.
- A pattern that only adds or drops a slash still comes before a section. So if you've sent an unshared section that it reaches into, an address there that's listed in neither form takes two hops, by way of its twin.
- The list may not be the shortest possible, since a narrow pattern may stay beside a wider one that could do its work. Of patterns for the very same old addresses, only the 20 with the most pairs are learned.
- A very long address, such as one of 150 Thai letters, makes a rule that's too long for a server. The page warns you beside the download.

### The page has limits of its own

- A project file in which `choices` is misspelled opens without those decisions, and with no notice.
- A browser that's killed can lose the last minute of work.
- The Map doesn't group pages by their sections, since it cuts a folder's name at a dot. It counts `/v2.1` in `/v2`, `/tag.html` in `/tag`, and `/v1.0` as "Top level" if there's no `/v1`.
- With 5,000 pages on each side, opening the lists took 2 to 6 seconds in Chromium, which grows with the square of their size. A much larger site will be slow, and may not fit the browser's storage, in which case the page says so.
- At that size a decision took 0.2 to 0.6 seconds, even with 200 sections decided. It took about 3 with 2,400 sections, and 4 with 2,500 patterns.
- The Rules screen took under a second to open with 20 patterns on and 20 more waiting. It took 19 seconds with 2,000 patterns and 20 more waiting.
- Stet's web pages are experimental.

## The full rules

A rule is only tested unless it's given as **proved**.

### Where an address goes

It's **proved** that the first of these steps that applies decides, whatever patterns were learned (`condense` in [condense.stet](site/src/condense.stet)):

1. A page on the new list stays.
2. An old page with a decision of its own follows that, whenever it was made, and whatever becomes of its section.
3. Any other old page follows the innermost decided [section](#sections) that has it, or else is unmatched and stays.
4. An unlisted [twin](#final-slashes) of an old page goes where that page does, or stays if that does. That of a page that's only on the new list stays, unless its path is listed or fits a pattern in the rules just as it's written.
5. Any other address with a query goes where its path alone would.
6. Any other follows a pattern in the rules that catches it.
7. Otherwise it follows the innermost decided section that has it, unless that's shared. Failing that, it stays.

It's also **proved** that an old page or its unlisted twin arrives in one hop, and that any other address comes to rest within two.

Every forward is permanent (301). A visitor's query isn't passed on, since it could set off a second rule. A retired page gets whatever the server gives it, which is usually "not found".

### How many rules there are

These are **proved**:

- No rule for one page is needless. Take any of them out, and that page or its twin goes wrong. Twins that go the same way never have a rule each.
- An unshared section has at most one rule. A page that it decides has a rule of its own only if a pattern catches the page, or the page's path is listed and goes elsewhere. That goes for the path with or without a final slash.
- Without patterns, there's at most one rule for each confirmed pair, listed address with a query, unshared section, page that a shared section sends, and page that you've retired from a section which is sent. There are no others.
- Each pattern in use makes that list at least one rule shorter.

A section takes no rule if its addresses would go the same way without it. But if you give `/viewtopic.php` itself a decision that differs from its section's, each listed `/viewtopic.php?…` needs a rule of its own, because of step 5.

### Reading the lists

Tabs, commas and semicolons all work, and a header row picks the columns out of a wider report. A line with an address in one of its cells is read as a page, or else is named in a warning. The page also warns of a line that may have been misread, such as one under a header whose visits aren't a whole number.

- A line with a tab is cut at its tabs. But a tab within a quoted cell belongs to that cell, and doesn't count as one.
- Unless most of the list's other lines have a tab, those at either end of a line are ignored. In such a list, a line gets a warning if cutting it at a tab leaves a comma or a semicolon in its address. Blank lines and comments don't count among the other lines.
- A line that begins with `#` is a comment only if none of its cells is an address, whichever separator it's cut at. So `# /b,Beans` is a comment, but `# Site,https://example.com/` is a page.
- Of a header's columns that could be meant, one with a plain name comes first. The whole name counts, in any case: `URL`, `Address`, `Path`, `Page` or `Page path` for the address, `Title` or `Page title` for the title, and `Visits`, `Views`, `Pageviews`, `Sessions` or `Clicks` for the visits. Otherwise it goes by a word within the name. That's still a guess, so the columns that were read are named beside the list.
- Only a column that mostly holds addresses could be meant for the address. If there's none, each line's first address is taken.
- A line with more cells than its header, such as one with an unquoted comma in its title, has its title and visits guessed as if there were no header. So does its address, unless the header's column has one.

### Addresses

- A character and its escape are one address, both on the page and in the downloads, as `'` and `%27` are, or `é` and `%c3%a9`. The exceptions are ASCII letters, digits and `- _ . / ? & = + ; # %`, whose escapes make a different address. A pattern copies a name as the visitor spelled it.
- A doubled slash in a path counts as one. The lists and "Try an address" take the host off a whole URL, drop a fragment and resolve `..`, as a browser does before it asks.
- A tracking tag is `fbclid`, `gclid`, `msclkid`, `mc_cid`, `mc_eid` or any parameter whose name starts with `utm_`, in lower case. Tags make no difference to where a request goes, wherever they come in its query, however many there are, and with or without a value. So `/shop.php?cat=2&id=5` matches `/shop.php?cat=2&utm_source=x&id=5`.

These are **proved**:

- Every address is in one spelling, with no tracking tag and no doubled slash in its path, whether it was pasted, came from a saved project or was made by a pattern. Two that are written alike are equal.
- An address begins with just one slash. It has no space, line break, quote, dollar sign, backslash, brace or `#`.
- Once a path has been picked out of its line, it's refused only for a control character or a stray `%`. Before that, a plain comma or semicolon can cut it short, and a plain space can get its line refused.
- That path reads the same whether a character is plain or escaped, apart from the exceptions above. Its query loses only its tags. The rest is only respelled, unless it has a doubled slash, or a `.` or `..` to resolve.
- An address that was read comes back the same from its text, which is what a project saves.
- No rule's expression or target has a double quote, a space or a line break. In an nginx target, a dollar sign is always followed by a digit, so it names no variable.

### Titles and numbers

- Titles that are identical, letter for letter, match in words and numbers. The exception is a *stock* title, such as "Product | Studio 54", which is one that's on more than three pages of either list.
- Otherwise the site's name is ignored. It's taken to be any part of a title, between separators such as ` - ` and `|`, that's on a third of a list's pages, and on at least two. What's left is the page's *own title*. It has none if that has no words, or is on more than three pages of its list.
- In an address, `html`, `htm`, `php`, `asp` and `aspx` are ignored only straight after a dot. Elsewhere they're words like any other.

Two pages' numbers differ in any of three ways:

1. Both whole titles have numbers, and those aren't the same, in the same order. That counts even if the numbers are only in the two sites' names.
2. The pages' own numbers aren't the same, in the same order. Those are the numbers in a page's own title, or in its name if it has no own title. They aren't compared if the titles match as identical, or if both whole titles have numbers and either page has its own title.
3. Each page has a year that the other lacks, anywhere in its path or title. That goes for identical titles too.

### Matches and decisions

These are **proved**:

- A decision counts exactly when it fits the lists: its page is on the old list and not the new one, and its partner is on the new one. Otherwise it's set aside.
- The unmatched list has just the old pages that have neither a decision, of their own or their section's, nor the same address on the new site, busiest first. So a page whose own decision is set aside follows its section, if that's decided.
- The suggestions have each of the closest pages that were found, unless its words score under 30, and no page twice. Of those with the same score, any that were found to have an identical title come first.
- A match is strong just if it scores at least 75, and leads the page's other suggestions by 15. Any other is weak. No pattern can make it strong if its words score under 50, or its numbers were found to differ.
- A match is never strong if the numbers that were found in both whole titles aren't the same, in the same order.
- Every unmatched page with a strong match is offered in bulk on the Match screen, and no other. A pattern offers just those of its pages whose strong match is where it leads.
- Confirming in bulk gives each of its pages that has a strong match that partner, and changes no other decision. It judges each match itself, whichever pages a button passes it.

Scoring the words, finding a title's numbers, telling which titles are identical, the other two ways that numbers differ, and finding the closest pages are only tested.

### Sections

A section is named by a path, with or without a final slash. `/tag` has `/tag` itself and everything that begins `/tag/`, with any query. A script such as `/viewtopic.php` can be one too.

- The Sections screen lists each top-level section that has two or more unmatched pages, busiest first, and you can type any other that has an old page. You send a section to one new page, or retire it. Making, changing or removing that decision is one step to undo.
- A preview offers to confirm the strong matches first, among all the pages that the decision would take, even those that a section already decides.
- Pages that a section decides, including those that you list later, count as forwarded or retired, and teach no pattern. All pages can give one its own decision, and reopening that returns it to its section.
- A shared section needs a rule for each page that it sends, and those count toward a pattern's saving. So sending `/events` to `/events` can bring `/events/{name} → /events` into the rules, if your own pairs taught it, and that forwards unlisted addresses too. Such patterns are named beside each decided shared section, and you can switch them off.
- The download from All pages has a Section column while any section's decision counts.

These are **proved**:

- A section has no address but those whose path is its name, or begins with that and a slash. So `/tag` has neither `/tags` nor `/tag.html`. That it has all of the others is only tested.
- Its decision counts exactly when it has an old page, and any destination is on the new list. Otherwise it's set aside, and its pages follow the section around it, if that's decided.
- It's *shared* just if it has a page of the new list. Its decision then forwards only listed pages and their twins, with any query. Shared or not, it forwards nothing outside the section.
- Its preview has just its old pages that aren't on the new list, have no decision of their own, and aren't in a decided section further in.
- The patterns that are named for it are just those in the rules that catch one of its old pages.

### Patterns

Patterns such as `/blog/{number}/{name}.html → /journal/{name}` are learned from the pairs that you confirm, and may widen as you confirm more. These are **proved**:

- A pattern catches just the addresses of its shape and their twins, leaving out any twin that's shaped like its own results. The address that it makes has exactly its fixed and copied parts, in order, with no query.
- A wildcard takes no name with an escaped ASCII letter, digit or `- _ . / & = + ;`. So it can't copy `%2E%2E`, which a browser resolves as `..`.
- A preview has every listed page that the pattern catches, once, and no other, each with the address that it would get and the right outcome. Every learned pattern that catches two listed pages has one.
- A preview's counts of pairs and exceptions give exactly what the pattern would save, after the patterns before it. If that's anything, it's used, unless it's waiting, switched off or judged to risk a loop.
- The rules have just the patterns that are marked as in use, and none whose switch is off. Turning a switch changes no other.

Which patterns are learned, how they're worded, and that none is wrongly judged to risk a loop are only tested.

### Site-wide patterns

A pattern is site-wide if its old side begins with `/{name}` or `/{folder}`, as `/{name}.php → /{name}/` does. It would also catch the site's own unlisted addresses, such as `/wp-login.php`, so it *waits* outside the rules until you switch it on in a preview.

- Meanwhile its confirmed pairs are forwarded, and it helps the suggestions and strong matches. Confirming those doesn't switch it on.
- The Rules screen names each waiting pattern that would shorten the rules if it alone were switched on. That counts any other pattern that it would push out.
- Once on, it's like any other pattern. It stays on until you switch it off or undo that, even if it narrows for a while because you've reopened a page or edited the lists.
- Every pattern keeps its switch as it widens, so one that you switched off stays off. But one that widens until it's site-wide waits, even if you switched it on while it was narrower.

These are **proved**:

- A pattern waits just if it's site-wide and its switch hasn't been turned on or off. The rules have a site-wide pattern only if you turned its switch on for one that was site-wide at the time.
- A pattern that isn't site-wide catches only addresses that begin with its fixed text, or with a number. That none is wrongly taken for site-wide is only tested.

### Final slashes

Two addresses are *twins*, or two *forms* of one, if they differ only by a final slash on the path, as `/about` and `/about/` do. It's **proved** that an address has a twin just if the last part of its path, before any final slash, is a name with no dot, and that each is then the other's twin. So neither the home page nor `/team.html` has one.

- One rule catches both forms of an old page. The rules table and the spreadsheet show which rules do, and the spreadsheet has that column while any rule does.
- A twin that's on either list is a page of its own. So `/about` can be confirmed to `/about/`, and its rule then catches only `/about`. Listed twins that go the same way count as one in what a pattern saves.
- A pattern sends both forms to the same address, and a listed page of either may need an exception, which lengthens the rules. It helps the suggestions only for the form that it was learned from.
- So that it can't loop, `/blog/{name} → /blog/{name}/` catches one form, and `/shop/{name}/ → /shop/all` catches both apart from `/shop/all`. And of two patterns, one is left out if it would catch the other's results in either form. With `/a/{name} → /b/{name}/` and `/b/{name} → /c/{name}`, only one goes into the rules, and the other's pairs take a rule each.
- With `/blog/live` only on the new list, step 4 has `/blog/{name}` leave `/blog/live/` alone, since the new server may well answer it with that page. But `/blog/{name}/` forwards it. Putting both forms on the new list protects both.
- Patterns that differ only by the final slash of their old side are listed apart, but share one switch, so nothing that you confirm brings back one that's off. They share it even while one has widened and the other hasn't, as `/products/{folder}/{name}/` and `/products/tools/{name}` may. If saved work has either form off, both are. Any other pattern has its own switch, even if it catches some of the same addresses, as `/news/{number}` does of `/news/{name}`.

### Saved work

What you type in the lists is saved as a draft, which every tab shows until you use it or cancel.

If the saved lists, decisions or draft can't be read, the page says so in place of its other screens, and offers what's stored as a download, exactly as it is. A field that the page doesn't know counts as damage. Nothing is saved until you choose to go on without what can't be read, which erases just that. Decisions that have lost their lists come back when you paste those again. The compiler checks that only the four functions which look for damage can store or erase anything.

## The code

    stet prove --thorough
    stet test --thorough --scripts    # needs Chromium

site/src has the logic, with no state or views apart from app.stet. site/src/ui has the screens, and their state is in work.stet. site/src/proofs has the lemmas. The tests' shared helpers are in helpers.tests and ui/tab_helpers.tests.

| Job | Modules |
|-|-|
| Reading addresses | `spelling`, `path` and `address` |
| Reading a list | `rows` cuts its lines, `header` picks its columns, `cells` tells addresses and counts, `doubts` decides what may have been misread, and `listing` makes its pages. |
| Holding the decisions | `project` is what's saved, and `plan` is what fits the lists. `section` says which addresses a section has, and `survey` which sections are worth deciding. |
| Finding partners | `titles`, `numbers` and `words` describe a page, `likeness` scores a pair, and `suggest` picks. |
| Choosing patterns | `pattern` says what one does, `learn` proposes them, `switches` has their switches and saved ids, and `review` previews and picks them. |
| Making the rules | `rules` says what they do, `condense` makes them from a plan, and `twins` says when two forms share one. |
| Showing the result | `wording` puts a rule in words, `expression` and `formats` write the files, and `flow` lays out the Map. |

Some code is written twice on purpose, so that one can check the other. Don't merge a spec function, `compare` in likeness.stet, or the models in routing.tests and servers.tests, with the code that it checks.

Saved projects hold addresses, so after a change to the code that reads one, `stet check` and `stet accept` try to prove that it reads as before. That has taken 10 to 20 minutes.

The page uses Stet's look, data tables, code view and field, undo, uploads, icons, tabs, menus, dialogs, toasts, tooltips, shortcuts and combobox. It leaves out extra/sortable because the rules' order is worked out, and dragging them would break what's proved. It leaves out extra/panes because panes fill a box of a fixed size, while the Match screen's columns grow with their content and swap places on a phone. It leaves out extra/tree_view because the Sections screen lists only top-level sections, in order of visits, with columns of figures.
