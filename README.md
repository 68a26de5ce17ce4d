# Redirect Mapper

A web page that pairs the pages of an old website with those of its replacement, and condenses the confirmed pairs into a short list of forwarding rules. It has no server, and saves your work in the browser. It's written in Stet, whose pages are experimental.

## Using it

1. **Paste both lists**, with an address, a title and visits on each line, or try the example. See [how they're read](#reading-the-lists). What you type is saved as a draft, which every tab shows until you use it or cancel.
2. **Match** works down from the busiest unmatched page. Confirm a suggestion (keys 1 to 3), search for another page, skip it (J) or retire it (R). Every decision can be undone.
3. **Sections** sends or retires a whole [section](#sections) at once, such as `/tag`.
4. **Patterns** has what it has learned from your pairs, such as `/blog/{number}/{name}.html → /journal/{name}`, and every listed page that each would catch. A pattern goes into the rules once it makes them shorter, unless you switch it off, or it's [site-wide](#site-wide-patterns) and you haven't switched it on. Of patterns for the very same old addresses, only the 20 with the most pairs are learned.
5. **All pages** and **Map** show what became of each page and each section. The Map cuts a folder's name at a dot, so it counts `/v2.1` in `/v2`, `/tag.html` in `/tag`, and `/v1.0` as "Top level" if there's no `/v1`. The Sections screen and the rules aren't affected.
6. **Rules** has the ordered rules and their exceptions. Try an address on them, and download them for Apache 2.4, nginx or a spreadsheet.

The Project menu edits the lists, or saves everything as a file for another browser.

### Reading the lists

Tabs, commas and semicolons all work, and a header row picks the columns out of a wider report. Use tabs or quotes if your addresses have commas or semicolons. The page warns of a line that may have been misread, but can't tell if most lines are cut in the same wrong way.

- A line with a tab is cut at its tabs. But a tab within a quoted cell belongs to that cell, and doesn't count as one.
- Unless most of the list's other lines have a tab, those at either end of a line are ignored. In such a list, a line gets a warning if cutting it at a tab leaves a comma or a semicolon in its address. Blank lines and comments don't count among the other lines.
- A line that begins with `#` is a comment only if none of its cells is an address, whichever separator it's cut at. Otherwise it's read like any other. So `# /b,Beans` is a comment, but `# Site,https://example.com/` is a page.
- A line with an address in one of its cells is read as a page, or else is named in a warning.
- Of a header's columns that could be meant, one with a plain name comes first. The whole name counts, in any case: `URL`, `Address`, `Path`, `Page` or `Page path` for the address, `Title` or `Page title` for the title, and `Visits`, `Views`, `Pageviews`, `Sessions` or `Clicks` for the visits. Otherwise it goes by a word within the name. Only a column that mostly holds addresses could be meant for the address, and if there's none, each line's first address is taken. That's still a guess, so the columns that were read are named beside the list.
- A line with more cells than its header, such as one with an unquoted comma in its title, has its title and visits guessed as if there were no header. So does its address, unless the header's column has one.

These get no warning:

- With no header, visits that aren't a whole number, such as `1.2K` or `1200.0`, go into the title, and the page counts as having none. Under a header they do get a warning.
- If most lines have a tab, as they do once you've selected them all and pressed Tab, a line such as `/a,Apples` is all taken for the address. A tab within an address cuts it short.
- A "Status Code" or "Hostname" column isn't read. So a row of the new list counts as a live page even if it says 404, and the same path on two hosts is one page.
- `//example.com/a` is read as the path `/example.com/a`.
- A line break ends a page's line even within quotes, so its later cells are lost. Only the next line gets a warning.

### Titles and numbers

- Identical titles match, in words and numbers, unless that title is on more than three pages of either list. They have to be identical letter for letter. Of two suggestions with the same score, one with an identical title comes first.
- If both whole titles have numbers, the pages' numbers differ unless those are the same, in the same order. So such a match is never strong, even if the numbers are only in the two sites' names.
- If just one whole title has numbers, or neither, those of the titles without the site's name are compared in the same way. A page with no title of its own goes by the numbers in its name. So do two pages with stock titles, such as "Product | Studio 54".
- Two pages' numbers also differ if each has a year that the other lacks, anywhere in its path or title. That goes for identical titles too.
- Otherwise the site's name is ignored, and **which part of a title that is can only be guessed.** It's taken to be any part, between separators such as ` - ` and `|`, that's on a third of a list's pages, and on at least two. So "Shirt - Women" can have "Shirt - Men" as a "Matching title", and that's a strong match if the women's page has gone, or has another name in its address.
- In an address, `html`, `htm`, `php`, `asp` and `aspx` are ignored only straight after a dot. Elsewhere they're words like any other.
- A number that's part of a word isn't compared as a number, so `/docs/v1/install → /docs/v2/install` may be strong. So may "C++ course" → "C# course", since symbols aren't compared, and "3rd Annual Fair" → "4th Annual Fair". Nor do the order of the words or an "A" count, so "PDF to Word" → "Word to PDF" and "Hepatitis A" → "Hepatitis" may be strong.
- Another folder doesn't stop a match from being strong, as in `/women/shirts → /men/shirts` or `/course/1/quiz → /course/2/quiz`.

### Sections

A section is named by a path, with or without a final slash. `/tag` has `/tag` itself and everything that begins `/tag/`, with any query, but not `/tags` or `/tag.html`. A script such as `/viewtopic.php` can be one too.

The Sections screen lists each top-level section that has two or more unmatched pages, busiest first, and you can type any other that has an old page. It previews the pages that a decision would take, and offers to confirm their strong matches first. Then you send the section to one new page, or retire it. Making, changing or removing that decision is one step to undo.

The first of these that applies decides where an address goes:

1. A page on the new list stays.
2. An old page with a decision of its own follows that, whenever it was made.
3. Any other old page follows the innermost decided section that has it, or else is unmatched.
4. An unlisted [twin](#final-slashes) of an old page goes where that page does. That of a page that's only on the new list stays, unless its path is listed or fits a pattern in the rules just as it's written.
5. Any other address with a query goes where its path alone would.
6. Any other follows a pattern in the rules that catches it.
7. Otherwise it follows the innermost decided section that has it, unless that's shared. Failing that, it stays.

- A section is shared while the new list has any page in it. Its decision then covers only listed pages, with a rule for each that it sends.
- A shared section's pages count toward a pattern's saving. So sending `/events` to `/events` can bring `/events/{name} → /events` into the rules, if your own pairs taught it, and that forwards unlisted addresses too. Beside each decided shared section, the Sections screen names every pattern in the rules that catches one of its old pages. You can switch those off.
- A page whose own decision is set aside follows its section until its partner is back on the new list. So it doesn't return to the unmatched list.
- An unshared section takes one rule at most, apart from exceptions. It takes none if its addresses would go the same way without it.
- Pages that a section decides count as forwarded or retired, and teach no pattern. All pages can give one its own decision, and reopening that returns it to its section.
- Pages that you list later follow the decision. It's set aside while its section has no old page, or its destination isn't on the new list. Its pages then follow the section around it, if that's decided.
- A preview counts the strong matches among all the pages that it would take, even those that a section already decides.
- The download from All pages has a Section column while any section's decision counts.

### Final slashes

Two addresses are twins if they differ only by a final slash on the path, and have the same query, as `/about` and `/about/` do. The home page has no twin. Nor has a path whose last name has a dot, such as `/team.html`.

- An old page's twin goes straight to where that page does, and isn't forwarded if the page is retired, unmatched or still on the new site. One rule catches both forms, and the rules table and the spreadsheet show which do. The spreadsheet has that column while any rule does.
- A twin that's on either list is a page of its own. So `/about` can be confirmed to `/about/`, and its rule then catches only `/about`. Listed twins that go the same way share a rule, and count as one in what a pattern saves.
- A pattern catches both forms of its shape, and sends both to the same address. Its preview has the listed pages of both. It helps the suggestions only for the form that it was learned from.
- Patterns that differ only by the final slash of their old side are listed apart, but share one switch, so nothing that you confirm brings back one that's off. They share it even while one has widened and the other hasn't, as `/products/{folder}/{name}/` and `/products/tools/{name}` may. If earlier work has either form off, both are. Any other pattern has its own switch, even if it catches some of the same addresses, as `/news/{number}` does of `/news/{name}`.
- So that it can't loop, a pattern doesn't catch the other form where that's shaped like its own results. `/blog/{name} → /blog/{name}/` catches one form, and `/shop/{name}/ → /shop/all` catches both apart from `/shop/all`.
- A pattern forwards the twin of a page that's only on the new list just if that twin fits it as it's written. With `/blog/live` on the new list, `/blog/{name}` leaves `/blog/live/` alone, since the new server may well answer it with that page, but `/blog/{name}/` forwards it. Putting both forms on the new list protects both.
- Of two patterns, one is left out if it would catch the other's results in either form. With `/a/{name} → /b/{name}/` and `/b/{name} → /c/{name}`, only one goes into the rules, and the other's pairs take a rule each.
- The rules can also get longer where a listed page of a pattern's other form needs an exception.

### Site-wide patterns

A pattern is site-wide if its old side begins with `/{name}` or `/{folder}`, as `/{name}.php → /{name}/` does. It would also catch the site's own unlisted addresses, such as `/wp-login.php`. Putting those on the new list protects them.

- It waits outside the rules until you switch it on, in its preview or its other form's. Meanwhile its confirmed pairs are forwarded, and it helps the suggestions and strong matches. Confirming those doesn't switch it on.
- The Rules screen names each waiting pattern that would shorten the rules if it alone were switched on. That counts any other pattern that it would push out.
- Once on, it's like any other pattern. It stays on until you switch it off or undo that, even if it narrows for a while because you've reopened a page or edited the lists.
- A pattern that widens until it's site-wide waits, even if you switched it on while it was narrower. One that you switched off stays off.

### Saved work that can't be read

If the saved lists, decisions or draft can't be read, the page says so in place of its other screens, and offers what's stored as a download, exactly as it is. A field that the page doesn't know counts as damage. Nothing is saved until you choose to go on without what can't be read, which erases just that. Decisions that have lost their lists come back when you paste those again.

## The rules it keeps

Every proof here starts from the lists as the page has read them. Finding each line's address, title and visits is only tested, and so is the warning for each line that's left out. [A line can still be misread with no warning](#reading-the-lists), and a new page that was misread has no protection, so read what the page says beside each list.

These are **proved** of the ordered list of rules, for any two lists, any decisions that fit them and whatever patterns were learned (`condense` in [rules.stet](site/src/rules.stet)):

- Every confirmed old address goes to exactly its chosen page, in one hop.
- A page that you've retired isn't forwarded, whatever becomes of its section.
- Every other old page that isn't on the new list follows the innermost decided section that has it. If that's sent, the page reaches exactly its destination, in one hop.
- No page on the new site's list is diverted.
- An old page's twin goes where that page does, in one hop, unless it's on a list itself.
- An unlisted address goes as steps 4 to 7 under [Sections](#sections) say. A pattern may send it to a page that doesn't exist.
- A section's decision forwards nothing outside that section. While it's shared, it forwards only listed pages and their twins, with any query.
- No rule forms a loop. Even an address on neither list comes to rest within two hops.
- A listed old page that you haven't confirmed, or sent with its section, isn't forwarded, even if a pattern fits it.
- No rule for one page is needless. Take any of them out, and that page or its twin goes wrong. Twins that go the same way never have a rule each.
- An unshared section has at most one rule. A page that it decides has a rule of its own only if a pattern catches the page, or the page's path is listed and goes elsewhere. That goes for the path with or without a final slash.
- Without patterns, the list has at most one rule for each of these, and no others:
  - a confirmed pair
  - a listed address with a query
  - an unshared section
  - a page that a shared section sends
  - a page that you've retired from a section which is sent
- Each pattern in use makes that list at least one rule shorter. It may still not be the shortest possible, since a narrow pattern may stay beside a wider one that could do its work.

The proofs assume that a server obeys the first rule that catches an address (`follow`, in the same file). It's only tested that the downloads do the same, however a request is spelled or tagged. It's also only tested that no section's rule is needless, and that a rule for one form is written as it was before there were twins.

### Addresses

These are **proved**:

- Every address is in one spelling, with no tracking tag and no doubled slash in its path, whether it was pasted, came from a saved project or was made by a pattern. Two that are written alike are equal.
- An address begins with just one slash. It has no space, line break, quote, dollar sign, backslash, brace or `#`.
- Once a path has been picked out of its line, it's refused only for a control character or a stray `%`. Before that, a plain comma or semicolon can cut it short, and a plain space can get its line refused.
- That path reads the same whether a character is plain or escaped, apart from [some exceptions](#what-to-know-before-you-publish-the-rules). Its query loses only its tags. The rest is only respelled, unless it has a doubled slash, or a `.` or `..` to resolve.
- An address has a twin just if the last part of its path, before any final slash, is a name with no dot. The two differ only by that slash, and each is the other's twin.
- An address that was read comes back the same from its text, which is what a project saves.
- No rule's expression or target has a double quote, a space or a line break. In an nginx target, a dollar sign is always followed by a digit, so it names no variable.

Taking the host off a whole URL, where `..` and `//` lead, how "Try an address" drops tags, and the warnings about a list are only tested.

### Patterns

These are **proved**:

- A pattern catches just the addresses of its shape and their twins, leaving out any twin that's shaped like its own results. The address that it makes has exactly its fixed and copied parts, in order, with no query.
- A wildcard takes no name with an escaped ASCII letter, digit or `- _ . / & = + ;`. So it can't copy `%2E%2E`, which a browser resolves as `..`.
- The patterns that are named for a section are just those in the rules that catch one of its old pages.
- A preview has every listed page that the pattern catches, once, and no other, each with the address that it would get and the right outcome. Every learned pattern that catches two listed pages has one.
- The rules have just the patterns that are marked as in use, and none whose switch is off. Turning a switch changes no other.
- A pattern waits just if it's site-wide and its switch hasn't been turned on or off. The rules have a site-wide pattern only if you turned its switch on for one that was site-wide at the time.
- A pattern that isn't site-wide catches only addresses that begin with its fixed text, or with a number.
- A preview's counts of pairs and exceptions give exactly what the pattern would save, after the patterns before it. If that's anything, it's used, unless it's waiting, switched off or judged to risk a loop.

These are **only tested**:

- Which patterns are learned, how they're worded, that each keeps its switch as it widens, and that it shares that with its other form and no other pattern.
- That no pattern is wrongly taken for site-wide, or wrongly judged to risk a loop.
- Which waiting patterns the Rules screen names.
- That the suggestions ignore a pattern's other form.

### Matches and decisions

These are **proved**:

- A decision counts exactly when it fits the lists: its page is on the old list and not the new one, and its partner is on the new one. Otherwise it's set aside.
- A section's decision counts exactly when the section has an old page, and any destination is on the new list. It's shared just if it has a page of the new list.
- A section has no address but those whose path is its name, or begins with that and a slash. That it has all of those is only tested.
- A section's preview has just its old pages that aren't on the new list, have no decision of their own, and aren't in a decided section further in.
- The unmatched list has just the old pages that have neither a decision, of their own or their section's, nor the same address on the new site, busiest first.
- A match is strong just if it scores at least 75, and leads the page's other suggestions by 15. No pattern can make it strong if its words score under 50, or its numbers were found to differ.
- A match is never strong if the numbers that were found in both whole titles aren't the same, in the same order.
- Of the suggestions that have the same score, those that were found to have an identical title come first.
- Every unmatched page with a strong match is offered in bulk on the Match screen, and no other. A pattern offers just those of its pages whose strong match is where it leads.
- Confirming in bulk gives each of its pages that has a strong match that partner, and changes no other decision. It judges each match itself, so a weak one stays unmatched whichever pages a button passes it.
- The suggestions have each of the closest pages that were found, unless its words score under 30, and no page twice.

It isn't proved that a strong match is the right page, so read the pairs before you confirm them in bulk. Scoring the words, finding a title's numbers, telling which titles are identical, the [other ways that numbers differ](#titles-and-numbers) and finding the closest pages are only tested. The screen shows only the first three suggestions.

### The rest

These are **only tested**:

- What the Apache and nginx files mean. The tests replay those on small models of the two servers. **They haven't been run on a real Apache or nginx,** so try them on a staging site.
- Reading a section's name, which sections are listed and in what order, the figures and labels on the Sections screen, and that a section's pages teach no pattern.
- Which rules the table and the spreadsheet show as catching both forms.
- All that the page draws and saves, and that each button calls the right function with the current lists and decisions.
- That saved work which can't be read is noticed, and isn't overwritten. The compiler does check that only the four functions which look for it can store or erase anything.

No proof rules out a panic. Indexes and sums that the compiler can't prove safe are checked at run time.

## What to know before you publish the rules

- The new site is taken to replace the old one on the same host, so the rules have only paths.
- A pattern in the rules also forwards addresses of its shape, in either form, that are on neither list, including pages that you add later. So the new list should be complete. The page warns you if the new site already has pages of that shape.
- An unshared section's rule forwards everything in it, including pages that you add to the site later. Putting one of those on the new list makes the section shared.
- If you give `/viewtopic.php` itself a decision that differs from its section's, each listed `/viewtopic.php?…` needs a rule of its own, since an unlisted query has to go where the path does.
- A pattern that only adds or drops a slash still comes before a section. So if you've sent an unshared section that it reaches into, an address there that's listed in neither form takes two hops, by way of its twin.
- The rules know nothing of your server's other redirects.
- `/About` and `/about` are two addresses. So are `/about` and `/about/` on the lists, though the rules forgive a [final slash](#final-slashes). A doubled slash in a path counts as one. The lists and "Try an address" drop a fragment and resolve `..`, as a browser does before it asks.
- A character and its escape are one address, both on the page and in the downloads, as `'` and `%27` are, or `é` and `%c3%a9`. The exceptions are ASCII letters, digits and `- _ . / ? & = + ; # %`, whose escapes make a different address. So `/my%2Dpage` and `/my-page` are two addresses, as are `/c%2B%2B` and `/c++`, and only the listed spelling is forwarded. A pattern copies a name as the visitor spelled it.
- A tracking tag is `fbclid`, `gclid`, `msclkid`, `mc_cid`, `mc_eid` or any parameter whose name starts with `utm_`, in lower case. Tags are dropped from the lists, and make no difference to where a request goes, wherever they come in its query, however many there are, and with or without a value.
- The rest of a listed query is matched exactly and in order. So `/shop.php?cat=2&id=5` matches `/shop.php?cat=2&utm_source=x&id=5`, but not `/shop.php?id=5&cat=2`. A request whose query is listed in neither form goes where its path alone would.
- A visitor's query isn't passed on, since it could set off a second rule.
- A listed query can't have a stray `%`. If you list `?off=50%25`, a link that says `?off=50%` goes where its path does.
- Every forward is permanent (301). A retired page gets whatever the server gives it, which is usually "not found".
- A very long address, such as one of 150 Thai letters, makes a rule that's too long for a server. The page warns you beside the download.
- With 5,000 pages on each side, opening the lists took 2 to 4 seconds in Chromium, which grows with the square of their size. A decision took 0.2 to 0.6 seconds, and 4 with 2,500 patterns. The Rules screen took under a second to open with 20 patterns waiting and 20 others on. With 200 sections decided, a decision took 0.4 seconds, and with 2,400 it took about 3. A much larger site will be slow, and may not fit the browser's storage, in which case the page says so.
- A browser that's killed can lose the last minute of work.

## The code

    stet run --watch                  # serves the page, and needs Node 22.15 or later
    stet prove --thorough
    stet test --thorough --scripts    # needs Chromium

site/src has the logic, with no state or views apart from app.stet. `spelling`, `path`, `address` and `listing` read the lists, and `plan` holds the decisions. `section` says which addresses a section has, and `survey` which are worth deciding. `words`, `likeness` and `suggest` find partners. `learn` and `review` propose patterns, `pattern` and `rules` make them safe, `twins` says when two forms share a rule, and `expression` and `formats` write the files. site/src/ui has the screens, and their state is in work.stet. site/src/proofs has the lemmas.

Saved projects hold addresses, so after a change to the code that reads one, `stet check` and `stet accept` try to prove that it reads as before. That has taken 10 to 20 minutes.

The page uses Stet's look, data tables, code view and field, undo, uploads, icons, tabs, menus, dialogs, toasts, tooltips, shortcuts and combobox. It leaves out extra/sortable because the rules' order is worked out, and dragging them would break what's proved. It leaves out extra/panes because panes fill a box of a fixed size, while the Match screen's columns grow with their content and swap places on a phone. It leaves out extra/tree_view because the Sections screen lists only top-level sections, in order of visits, with columns of figures.
