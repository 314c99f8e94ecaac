# Quinoa Field Rotation

A year-by-year board for a highland village. It moves fields through sowing, rest and grazing, and
keeps a harvest for every household. It runs in the browser, with no server. It's written in Stet,
whose pages are experimental, and it has only been tried in Chromium.

    stet run --watch    # serves it at http://127.0.0.1:8080
    stet test           # runs the tests
    stet prove          # proves the claims
    stet release        # writes the site to site/dist

## Using it

A first visit shows a made-up village. **Start your own** replaces it. A replaced village isn't kept,
since she's warned first. The example is known by its name, Tunupa Pampa.

If the saved village **can't be read**, the example takes its place, under a warning that lets her
download what was saved, unchanged. That stays until she starts a new village or opens a copy, and
both say first that it will be lost. If the browser has no room to keep it, nothing is saved.

- **Village** is where the secretary enters households and their shares, plots and their neighbors,
  and the assembly's rules. She can also join two plots, arrange the map, close a year that's over,
  and download or open a copy. The village is otherwise saved only in this browser.
- **Plan** shows one year. Drag a card among Sown, Resting and Grazed, or click a field to change
  its use, or lend all or part of its crop. Each concern is listed with the exchanges that were found
  for it. Point at one to see it on the map, and press **Agree** to make it. **Draft all years** makes
  a whole plan, to look over before it's used. The households' tiles take two rows at most, with the
  short ones first, until she asks for them all.
- **All years** has the whole plan on one screen, to edit or print, with the account of loans.

**Plan more years than a plot rests.** A draft doesn't look past the plan's end, so it can lend land
that its owner needs just after that. A new village has six years, whatever its rest.

Undo and Redo (Ctrl+Z and Ctrl+Shift+Z) go back 200 steps, until the page is reloaded or another tab
changes the village. A form isn't saved if another tab has changed what it shows since it was
opened, apart from the advice in "Lend part…". Any form, question or draft is refused if another tab
has replaced the village, even with a copy of itself, or has renamed it. **Open a copy** and **A new
village** are refused if it has changed the village in any way.

## Where the brief was silent

- A **share** is the least area that a household should harvest each year. A plot can be **lent**
  for a year, and its crop then counts for the borrower alone. The secretary may lend any plot by
  hand, even one that its owner needs, and that doesn't stop other exchanges.
- The secretary may plan a sowing **too soon**. It's flagged, it starts the plot's rest again, and
  it counts toward nobody's share.
- The assembly says whether **grazing counts as rest**. A plot's form marks which years between its
  last crop and the plan were grazed, and the others are rest. A year that's closed keeps its real
  use, and can be corrected there. The marks are kept under either rule. A plot that was last sown
  "long ago, or never" has had its rest, so its boxes are hidden, and any marks are kept.
- Setting a plot's **last crop** takes any later crop off its record, even a closed year's. A loan
  becomes the owner's own crop if the borrower is removed, or is given the plot.
- A plot is **bare** for an agreed number of years after a harvest, unless it's sown again. Bare
  neighbors make a **stretch**, which is a concern if it's over the agreed area. That can be a
  single large plot. A bare plot that's grazed still counts as pasture.
- A **neighbor's** whole name, ignoring case and outer spaces, comes first in the list, so Enter picks
  it unless she moves to another. Save adds it too, if it's left in the field. Any other text there
  keeps the form open, with a message. So does a neighbor that another tab has removed or renamed
  since it was picked.
- The **map** is a sketch, and doesn't show areas. Only the neighbors that were entered count.
- A column is in order of name, so where a card is dropped within it doesn't matter.
- **Drop** asks first if any plot is sown, lent or grazed in the last year, and a double click counts
  as one. It's refused if another tab has changed which year is last or what's planned for it, or a
  plot's name.
- A plan has up to 20 years, and a rest up to 15. A **printout** has each table in blocks of at most
  ten years, and each block repeats the first two columns. A line is ruled above each part of a plot.

## Parts of a plot, and the account

- **Lend part…** gives areas of one year's crop to other households, and sows the plot. Each part is
  at least 0.01 ha, together they can't exceed the plot, and the owner harvests the remainder. An
  empty field is no part. Choosing a use or a whole loan ends the parts.
- The form shows what each short household **lacks** that year, the owner included, and warns if the
  sowing is too soon. Both follow the saved plan, and not what's typed. If another tab changes them,
  they're brought up to date, and she can still save.
- A single part of the whole area is a whole loan, however it came about, and from then on it grows
  and shrinks with the plot.
- The plot is still sown whole, for rest, wind and grazing. If it's too soon, no part counts. A
  grazing concern names everyone who harvests it.
- A part returns to the owner if its borrower is removed or is given the plot. Making a plot smaller
  than a planned year's parts is refused, naming the first such year. A closed year's parts are cut
  to fit instead, and the household entered last loses first.
- **Loans** has each household's area lent, borrowed and net, over closed and planned years. Every
  loan counts, even one sown too soon. **Its limit** is that it follows the plots as they now stand,
  and keeps no record of its own. So changing a plot's area, owner or last crop, or removing a plot
  or a household, also changes what it says of closed years.

## Joining two plots

- **Join two plots…** joins a plot to a neighbor that the same household holds, up to 10,000 ha. The
  kept plot has its own name, place and planned uses, the sum of the areas, and the neighbors of
  both. Its loans keep their areas, so a whole loan becomes a part. The other plot's plan goes,
  with any loans in it.
- Its **past** is that of both plots. It was sown in each year that either was, with the loans of
  both, so Loans says the same of closed years. Its owner is taken to have harvested whatever wasn't
  lent, which can cost it a turn. A year in which just one was grazed is marked as grazed, unless
  that one had already rested longer than the other.
- So it needs just as much **rest** as the plot that needed more, whether or not grazing counts. All
  of it is bare after the later crop. If that makes a planned crop too soon, the form says so first.
- A join is **refused** if another tab has changed either plot's name, area, owner, past or plan, the
  border between them, the rule of rest, the years, or the name of the owner or the village. Any
  other work is kept, such as a new neighbor of either plot.

## What comes first

A small harvest every year is better than a full share followed by nothing, in a single exchange as
in a draft. A household's harvest from its own land comes first, and then a loan to a household that
would have nothing. Both come before sowing for other loans, pasture, grazing beside crops and bare
stretches. Whatever concerns that leaves are still listed.

- An owner can **spare** what it harvests above its share, from its own plots. It can't spare what it
  has borrowed, though an exchange may move a loan whose borrower needs none of it. After its own
  land, a short household is offered what it lacks, or what can be spared if that's less.
- A **draft** first mends early sowings and sows each household's own plots in turn, through all the
  years. It adds a second plot in a year only if no other year would go without. Then it shares the
  crops that are sown, and mends the bare stretches that it can. Where those crops are too little, it
  sows more for lending, one plot at a time for each year in turn. Last, it works on the other
  concerns. It never swaps a household's own harvest for a loan.
- If a household's own plots could give it a harvest **every year** around the planned crops, a draft
  does, and moves none of those crops to do it. That has no limit, in plots or years. Where grazing
  isn't rest, it rests a plot that was to be grazed if that gains a harvest. A single exchange doesn't
  look for a whole rotation, so the plot that it offers may not be the one that a draft would sow.
- If a year's spare crop is too little, a draft **divides** it as if each 0.01 ha went to the
  household with the smallest fraction of its share. Loans already planned aren't reduced to even
  things out, even if a borrower doesn't need one. A single exchange can still offer that. It also
  offers the last of a spare crop to each short household, even while another has nothing.
- A draft may rest or graze a plot that she has lent, for the land's sake, but not for its owner to
  sow it again. It never reduces a **planned loan** on a plot that it leaves sown.
- **Turns** only break those ties. First is the household that has gone longest without a crop,
  counting those before the plan, closed years and the draft's own earlier years. A past crop counts
  even if it was sown too soon. None on record is longest, and then it goes by the order of entry.
  Single exchanges are offered to each.
- Where several owners can spare, the one that has borrowed most, net, before that year **lends
  first**, and a tie goes to the one entered first. Crops that are sown anyway are all shared
  before any that's sown for lending. Owners are asked to sow those in the same order, but a plot is
  left unsown if the others are enough. A crop that its owner needs for its share is sown anyway.
- A household with **no harvest**, and a plot of its own that could be sown with no sowing made too
  soon, is always offered an exchange.
- Apart from that sowing, the search **passes over** an exchange that sows, lends or grazes a plot
  and leaves its owner more years with no harvest and nothing to sow.
- No **loan** may leave the plot's owner further below its share over the later years, even if the
  borrower would have nothing. The search reckons that with and without the exchange: year by year,
  the owner sows its smallest plot that's enough, or else its largest, until it has its share, and
  what it still lacks is added up. The limit is that this is just one way to sow them. It moves no
  planned crop, and looks neither at earlier years nor past the plan's end. So it can hold back a plot
  that a cleverer rotation would spare, or lend one that it would use. That covers parts too, but
  lending from a crop that the owner sows anyway costs no later share.
- A draft also sows no plot for lending, if its owner could otherwise have sown it in a later year
  where its own land leaves it short.
- The search also passes over an exchange that uses up unsown **spare land** which would have given
  some household its only harvest of a year. It estimates that by sowing the spare plots in turn, and
  offers loans of those.
- A loan is held back only for later years' shares, and not for an earlier year that's still unplanned.
- An owner's land is offered as a **loan** only once its own share for that year is in the plan. So
  in a new village, a household with no land is offered nothing until others have sown, or there's
  a draft.

## The rules that it keeps

### Proved

These hold for every village, as it's saved. That the forms save what she entered, and that the
screens show what the rules work out, is only tested. No proof says that the page can't stop with an
error, or that a draft ends.

- **Each plot has exactly one use each year.** Setting it changes nothing else.
- **A plot's parts never exceed its area, and every bit of a rested crop counts for exactly one
  household.** No portion is negative, and together they make up the plot.
- **Each edit makes only the changes described above, and a refused one makes none.** That's adding,
  changing or removing a household or a plot, and setting neighbors, a last crop, past grazing, the
  rules or the plan's length. Closing a year moves the plan on by one, and forgets no sowing.
- **A plot's new area is refused just when a planned year's parts wouldn't fit.** A closed year's
  parts are cut no more than they have to be, and the household entered last loses first.
- **A join leaves every household with as much land as it had, and changes no third plot's plan.**
  It's made just when the plots are neighbors with one owner and come to 10,000 ha at most, and
  otherwise nothing changes. The refusal over another tab's work is only tested.
- **A joined plot has the area and neighbors of both, and the kept plot's name, place and plan.** The
  kept plot's planned loans keep their areas, and so do both plots' loans of closed years.
- **A joined plot needs as much rest as the one that needed more,** under any rule of rest. Its past
  has the crops of both. So a join can make a planned crop too soon, and cost its owner or a borrower
  that harvest.
- **No exchange or draft sows a plot before its rest is complete,** or makes a later sowing too
  soon. A sowing that's already too soon may stay, but is never left with less rest.
- **No exchange or draft takes a household below its share in any year,** or lessens the harvest of
  one that's short. That counts only the crops in the plan, and not what it might have sown later.
  It doesn't promise that a crop or a loan which she planned is kept.
- **No exchange or draft adds a loan that leaves the owner below its share that year, or the borrower
  above its share.** What the owner has borrowed counts toward its share. Making a part larger counts
  as adding a loan, and so does passing one to another borrower.
- **In the account, all that's lent is borrowed.** Each household's own figures are only tested.
- **Agreeing to an exchange or a draft makes the listed changes and no others.** It's refused just
  when they no longer fit the plan, or would break the rules above on rest, shares and loans. Then
  nothing changes.
- **A draft lists as still to settle just the concerns that its changes would leave.**
- **A household with no harvest is always offered an exchange,** if it has an unsown plot that could
  be sown with no sowing made too soon. That the exchange gives it a harvest is only tested, and so
  is that a draft does.
- **Every planned year is checked against the plan as it stands,** so changing one rechecks all the
  later ones. A sowing is flagged just when it's too soon.
- **A household is named just when it's below its own share,** whatever the others harvest. One for
  which nothing is sown is always named.
- **Grazing is flagged just when a neighboring plot is sown,** and pasture just when there's less
  than was agreed.
- **A bare stretch is flagged just when it's over the limit.** It's named once, with all its plots
  and its true area.
- **A card says "Ready to sow" just when the plot is unsown, and sowing it would make no crop
  too soon.** If it has rested but its next crop would be too soon, it says "Kept for" that crop's
  year. Where it says "Needs N years", resting for N years completes its rest, and fewer doesn't.
  The wording of N is only tested.

The compiler also checks all of the page's controls for this:

- **A suggestion or a draft is applied only by way of Agree's check.** The saved village otherwise
  changes only by a drag, a plot's menu, "Lend part…", the Village screen, a new or opened village,
  Undo and Redo. This doesn't say that each of those saves the right change, and it rests on Stet's
  experimental model of a page.

### Checked at run time

- How the search chooses isn't proved. Each exchange goes through the proved check before it's
  offered, and so does a whole draft each time that its loans are worked out. Both go through it
  again when agreed.
- **A draft leaves nobody short in a year when another household could spare part of its own crop.**
  A proved check of that is made on every finished draft, and one that failed it wouldn't be shown.
- **A draft never reduces a planned loan on a plot that it leaves sown that year.** A proved check of
  that is made each time that its loans are worked out, and one that failed it wouldn't be shown.
- A village that's read from storage or a file is refused if a plot lacks a use for some year, has
  parts that exceed it, or names a plot or a household that isn't there.

### Only tested

- That any other exchange is found, and that each improves the plan or sows a short household's own
  plot. The search can miss one that exists. The reviews that it keeps as it works are compared with
  whole ones, over generated villages.
- That a new village's draft gives a harvest every year to each household whose own plots, sown in
  turn, could, and its share if those plots are each that large. It's compared with every way of
  sowing them, over generated villages. So is the harvest every year around crops and grazing that
  are already planned, for plans of up to eight years. Plans of twenty are tried with a rotation
  that's known to fit.
- That a draft feeds one landless household in as many years as one lender's spare plots could. With
  several of either, it may miss a better way to share them.
- How a draft divides a spare crop, whose turn breaks a tie and which owner lends first. That's
  compared with handing it out 0.01 ha at a time, over generated villages, and the order of lenders
  is checked again in their finished drafts.
- That a draft never lends in place of a household's own harvest. Where the land raises no concern,
  that it keeps her loans and sows no plot that its year could do without.
- That a short household is offered what it lacks, or all that can be spared.
- That no draft leaves a household without a harvest while one of its unsown plots could be sown,
  or more of a plot could safely be lent to it without reducing a planned loan, and the rest of
  "What comes first".
- That no exchange or draft costs a lender a later share, and that spare land is still offered. The
  reckoning is compared with every way of sowing a generated lender's plots.
- That the page draws and words what the rules say, including the parts, Loans, an exchange's steps,
  its benefit and its drawbacks, and that a button agrees to the exchange or draft that's shown
  beside it.
- That the forms pass on what was typed, and never overwrite another tab's work.
- That no form or question changes a village other than the one that it was opened on.
- That no saved village is lost without a warning, even one that can't be read.
- That a plot is saved with just the neighbors that she entered, or she's told why not.
- What the form for joining says beforehand, and what "Lend part…" says is lacking or too soon.
- That Drop asks before it discards a crop or grazing, and that a printout fits a landscape A4 sheet
  with its parts set apart. That's tried in Chromium's print styles, and not on paper.
- Dragging, saving, files and Undo.

In a village of 120 plots, 30 households and 10 years, a move took about a quarter of a second, and
a draft from nothing a few seconds. The largest that was tried has 144 plots, 20 years and too little
land for the shares. Drafting it and opening All years took about a minute and a half in a test's
browser, on a busy machine. Looking for rotations added up to two seconds to drafts of that size.

## The code

| In site/src | |
|-|-|
| rules/ | The village, its loans and their account, joining plots, its concerns, and the check on exchanges |
| rules/proofs/ | The longer proofs about those |
| search/ | Finding exchanges and drafts, and sharing out a year's crops |
| map/ | The fields' outlines, and the drawings |
| views/ | The screens and forms |
| desk.stet | What's saved, even if it can't be read, and Undo |
| notices.stet, proposals.stet, plots.stet, words.stet | The page's sentences |

The board, the tables, zooming, undo, dialogs, menus, tabs, toasts, tooltips, shortcuts and the
neighbor picker are Stet's own parts. Four others were left:

- extra/panes, since the page scrolls as a whole and has nothing to resize.
- data_table's grid, since a cell of the plan is picked from a menu, and isn't typed or pasted.
- extra/zoomable on the map where fields are arranged, since a drag there moves a field.
- combobox's SearchableSelect for the plots to join, since it's made for a form that's sent with
  `form`. They're plain lists in order of name, in which typing finds a plot.
