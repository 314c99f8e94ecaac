# Quinoa Field Rotation

This page helps the secretary of a highland quinoa village to plan its fields for the coming years.
Each year, every plot is sown, rested, or grazed by the llamas. The page shows what's wrong with the
plan, suggests changes to discuss at the village's assembly, and prints the result. It runs in the
browser, with no server.

It uses these words.

- A household's **share** is the least area that it should harvest each year. One that harvests less
  is **short**.
- A **loan** gives one year's crop of a plot, or a **part** of it, to a household other than its
  owner.
- A **concern** is something wrong in one year of the plan. It's a short household, a plot that's
  sown before its rest is over, llamas beside a crop, too little pasture, or too much ground left
  bare to the wind.
- An **exchange** is a few changes that the page suggests for one concern.
- A **draft** is a whole plan that the page suggests, for all the years at once.

## Starting it

The page is written in Stet. Run the first of these commands in this folder, and open the address.

    stet run --watch    # serves it at http://127.0.0.1:8080
    stet test           # runs the tests
    stet prove          # proves the claims
    stet release        # writes the site to site/dist

Stet's pages are experimental, and this one has only been tried in Chromium.

## An example: planning six years

A first visit shows a made-up village, Tunupa Pampa. These steps replace it with a village of two
households and three plots. Leave any field that isn't mentioned as it is.

1. Press **Start your own**. Type the name Llica and the first year 2027, and press **Save**. The
   Village screen opens.
2. Under "Agreed at the assembly", press **Change**. Set "Rest between crops" to 1 year and "Least
   pasture" to 1 hectare, and save.
3. Use **Add a household** to add Mamani with a share of 1 hectare, and then Apaza with 0.5.
4. Use **Add a plot** to add Alto (1.5 hectares), Bajo (1.5) and Cerro (1), all held by Mamani. In
   Bajo's form, type Alto under Neighbors and press Enter.
5. Open **Plan**. It lists three concerns for 2027: neither household has a harvest, and the llamas
   have nowhere to graze.
6. Drag Alto's card from Resting to Sown. Mamani now has more than its share, so the page offers the
   exchange "Mamani lends 0.5 ha of Alto to Apaza". Press **Agree** beside it.
7. Press **Draft all years**. It says "With 11 changes, the plan goes from 16 concerns to 0." Look
   them over, and press **Use this draft**.
8. Open **All years**. Alto and Bajo are sown in turn, with 0.5 ha of each crop going to Apaza, and
   the llamas have Cerro every year. Press **Print for the assembly**.

For a real village, **plan more years than a plot rests**. A draft doesn't look past the plan's end,
so it can lend land that its owner needs just after that.

The rules that name a short household, and that stop a suggestion from sowing too soon, are proved.
That the page finds a good plan, and shows it rightly, is only tested. The [full
list](#what-is-proved-and-what-is-only-tested) comes after the rules.

## The rules in detail

### The three screens

- **Village** is where you enter the households, the plots and the assembly's rules. There you can
  also join two plots, arrange the map, close a year that's over, and download or open a copy.
- **Plan** shows one year. Drag a card to change a plot's use, or click its field to change its use
  or lend its crop. A column is in order of name, so it doesn't matter where in it a card is
  dropped.
- Plan lists each concern with the exchanges that were found for it, and pointing at one shows it on
  the map. The households' tiles take two rows at most, with the short ones first, until you ask for
  them all.
- **All years** has the whole plan on one screen, to edit or print, with the account of loans. A
  printout has each table in blocks of at most ten years, and each block repeats the first two
  columns. A line is ruled above each part of a plot.

### Years and rest

- A plan has up to 20 years, and a rest up to 15. A new village has six years, whatever its rest.
- You may plan a sowing **too soon**. It starts the plot's rest again, and counts toward nobody's
  share.
- The assembly says whether **grazing counts as rest**. A plot's form marks which years between its
  last crop and the plan were grazed, and the others are rest. The marks are kept under either rule.
- A plot that was last sown "long ago, or never" has had its rest, so its boxes are hidden, and any
  marks are kept.
- Setting a plot's **last crop** takes any later crop off its record, even a closed year's.
- A year that's **closed** keeps its real use, which can be corrected in the plot's form.
- **Drop** removes the plan's last year. It asks first if any plot is sown, lent or grazed in that
  year, and a double click counts as one.

### Neighbors and wind

- The **map** is a sketch, and doesn't show areas. Only the neighbors that you entered count.
- When you type a **neighbor's** whole name, ignoring case and outer spaces, it comes first in the
  list, so Enter picks it unless you move to another. Save adds it too, if it's left in the field.
  Any other text there keeps the form open, with a message.
- A plot is **bare** for an agreed number of years after a harvest, unless it's sown again. Bare
  neighbors make a **stretch**, which can be a single large plot. A bare plot that's grazed still
  counts as pasture.

### Loans and parts

- A crop that's lent counts for the borrower alone. You may lend any plot by hand, even one that its
  owner needs, and that doesn't stop other exchanges.
- **Lend part…** gives areas of one year's crop to other households, and sows the plot. Each part is
  at least 0.01 ha, an empty field is no part, and the owner harvests the remainder. Choosing a use
  or a whole loan ends the parts.
- That form shows what each short household lacks that year, the owner included, and warns if the
  sowing is too soon. This advice follows the saved plan, and not what you've typed.
- A single part of the whole area is a whole loan, however it came about, and from then on it grows
  and shrinks with the plot.
- A plot with parts is still sown whole, for rest, wind and grazing. If it's too soon, no part
  counts. A grazing concern names everyone who harvests it.
- A loan or a part returns to the owner if its borrower is removed, or is given the plot.
- Making a plot smaller than a planned year's parts is refused, naming the first such year. A closed
  year's parts are cut to fit instead, and the household entered last loses first.
- **Loans** is the account of each household's area lent, borrowed and net, over closed and planned
  years. Every loan counts, even one that's sown too soon.

### Joining two plots

- **Join two plots…** joins a plot to a neighbor that the same household holds, up to 10,000 ha.
- The kept plot has its own name, place and planned uses, the sum of the areas, and the neighbors of
  both. Its loans keep their areas, so a whole loan becomes a part. The other plot's plan goes, with
  any loans in it.
- Its **past** is that of both plots. It was sown in each year that either was, with the loans of
  both, so Loans says the same of closed years. Its owner is taken to have harvested whatever wasn't
  lent, which can cost it a turn in a draft. A year in which just one was grazed is marked as
  grazed, unless that one had already rested longer than the other.
- It needs just as much **rest** as the plot that needed more, whether or not grazing counts, and
  all of it is bare after the later crop. That can make a planned crop too soon, and cost its owner
  or a borrower that harvest. The form says first if a crop would be too soon.

### What exchanges and drafts put first

A small harvest every year is better than a full share followed by nothing. A household's harvest
from its own land comes first, and then a loan to a household that would have nothing. Both come
before sowing for other loans, pasture, grazing beside crops and bare stretches. Whatever concerns
that leaves are still listed.

- Each exchange improves the plan, sows a short household's own plot, or lends to a household that
  has no harvest.
- An owner can **spare** what it harvests above its share, from its own plots. It can't spare what
  it has borrowed, though an exchange may move a loan whose borrower needs none of it.
- After its own land, a short household is offered what it lacks, or what can be spared if that's
  less.
- An owner's land is offered as a loan only once its own share for that year is in the plan. So in a
  new village, a household with no land is offered nothing until others have sown, or there's a
  draft.
- The search passes over an exchange that sows, lends or grazes a plot and leaves its owner more
  years with no harvest and nothing to sow. The exception is a household that has no harvest, and
  sows a plot of its own.
- No loan may leave the plot's owner further below its share over the later years, even if the
  borrower would have nothing. The search reckons that with and without the exchange: year by year,
  the owner sows its smallest plot that's enough, or else its largest, until it has its share, and
  what it still lacks is added up. That covers parts too, but lending from a crop that the owner
  sows anyway costs no later share.
- The search also passes over an exchange that uses up unsown spare land which would have given some
  household its only harvest of a year. It estimates that by sowing the spare plots in turn, and
  offers loans of those.

### How a draft is made

- A draft first mends early sowings and sows each household's own plots in turn, through all the
  years. It adds a second plot in a year only if no other year would go without. Then it shares the
  crops that are sown, and mends the bare stretches that it can. Where those crops are too little,
  it sows more for lending, one plot at a time for each year in turn. Last, it works on the other
  concerns.
- It never swaps a household's own harvest for a loan. It also sows no plot for lending, if its
  owner could otherwise have sown it in a later year where its own land leaves it short.
- If a household's own plots could give it a harvest **every year** around the planned crops, a
  draft does, and moves none of those crops to do it. That has no limit, in plots or years. Where
  grazing isn't rest, it rests a plot that was to be grazed if that gains a harvest.
- It never reduces a **planned loan** on a plot that it leaves sown, even if the borrower doesn't
  need it. It may rest or graze a lent plot for the land's sake, but not for its owner to sow it
  again.
- If a year's spare crop is too little, a draft **divides** it as if each 0.01 ha went to the
  household with the smallest fraction of its share.
- **Turns** only break those ties. First is the household that has gone longest without a crop,
  counting those before the plan, closed years and the draft's own earlier years. A past crop counts
  even if it was sown too soon. None on record is longest, and then it goes by the order of entry.
- Where several owners can spare, the one that has borrowed most, net, before that year **lends
  first**, and a tie goes to the one entered first. Crops that are sown anyway are all shared before
  any that's sown for lending. Owners are asked to sow those in the same order, but a plot is left
  unsown if the others are enough. A crop that its owner needs for its share is sown anyway.
- Single exchanges neither divide nor take turns. The last of a spare crop is offered to each short
  household, even while another has nothing.

### Saving, Undo and other tabs

- The village is saved only in this browser, unless you download a copy.
- A new village or an opened copy **replaces** the one that's there. That one isn't kept, since
  you're warned first. The page knows the made-up village by its name.
- **Undo** and **Redo** (Ctrl+Z and Ctrl+Shift+Z) go back 200 steps, until the page is reloaded or
  another tab changes the village.
- If the saved village **can't be read**, the made-up one takes its place, under a warning that lets
  you download what was saved, unchanged. That stays until you start a new village or open a copy,
  and both say first that it will be lost. If the browser has no room to keep it, nothing is saved.

Another tab can change the village while a form or a question is open. This table says when that
makes the page refuse what you asked for.

| This | Is refused if another tab has |
|-|-|
| Any form, question or draft | Renamed the village, or replaced it, even with a copy of itself. |
| Any form | Changed what it shows. The advice in "Lend part…" is brought up to date instead, and you can still save. |
| A plot's form | Removed or renamed a neighbor since you picked it. |
| A join | Changed either plot's name, area, owner, past or plan, the border between them, the rule of rest, the years, or the owner's name. Any other work is kept, such as a new neighbor of either plot. |
| Drop | Changed which year is last, what's planned for it, or a plot's name. |
| A new village, or Open a copy | Changed the village in any way. |

## Limits

- A draft can leave a household short when pairs of its small plots would give its share.
- A second draft can find nothing while Plan still offers an exchange.
- A single exchange can use up land that an earlier year needed, or swap a household's own crop for
  a loan. A loan is held back only for later years' shares, and not for an earlier year that's still
  unplanned.
- A single exchange doesn't look for a whole rotation, so the plot that it offers may not be the one
  that a draft would sow.
- The reckoning of a lender's later years is just one way to sow its plots. It moves no planned
  crop, and stops at the plan's end. So it can hold back a plot that a cleverer rotation would
  spare, or lend one that it would use.
- An exchange that passes on a whole loan doesn't name the borrower who loses it.
- Loans follows the plots as they now stand, and keeps no record of its own. So changing a plot's
  area, owner or last crop, or removing a plot or a household, also changes what it says of closed
  years.
- Removing a plot also removes whatever another tab has just planned for it.
- Names that differ only in their inner spaces count as different.

In a village of 120 plots, 30 households and 10 years, a move took about a quarter of a second, and
a draft from nothing a few seconds. The largest that was tried has 144 plots, 20 years and too
little land for the shares. Drafting it and opening All years took about a minute and a half in a
test's browser, on a busy machine. Up to two seconds of such a draft go to looking for rotations.

## What is proved, and what is only tested

Stet's compiler proves some rules for every village, as it's saved. The others are tested, on
villages that were written by hand or generated. No proof says that the page can't stop with an
error, or that a draft ends.

### Proved

These hold of the plan and its concerns.

- **Each plot has exactly one use each year.** Setting it changes nothing else.
- **Every planned year is checked against the plan as it stands,** so changing one rechecks all the
  later ones. A sowing is flagged just when it's too soon.
- **A household is named just when it's below its own share,** whatever the others harvest. One for
  which nothing is sown is always named.
- **Grazing is flagged just when a neighboring plot is sown,** and pasture just when there's less
  than was agreed.
- **A bare stretch is flagged just when it's over the agreed area.** It's named once, with all its
  plots and its true area.
- **A card says "Ready to sow" just when the plot is unsown, and sowing it would make no crop too
  soon.** If it has rested but its next crop would be too soon, it says "Kept for" that crop's year.
  Where it says "Needs N years", resting for N years completes its rest, and fewer doesn't. The
  wording of N is only tested.
- **A plot's parts never exceed its area, and every bit of a rested crop counts for exactly one
  household.** No portion is negative, and together they make up the plot.
- **In the account, all that's lent is borrowed.** Each household's own figures are only tested.

These hold of exchanges and drafts.

- **None sows a plot before its rest is complete,** or makes a later sowing too soon. A sowing
  that's already too soon may stay, but is never left with less rest.
- **None takes a household below its share in any year,** or lessens the harvest of one that's
  short. That counts only the crops in the plan, and not what it might have sown later. It doesn't
  promise that a crop or a loan which you planned is kept.
- **None adds a loan that leaves the owner below its share that year, or the borrower above its
  share.** What the owner has borrowed counts toward its share. Making a part larger counts as
  adding a loan, and so does passing one to another borrower.
- **Agreeing to one makes the listed changes and no others.** It's refused just when they no longer
  fit the plan, or would break the three rules above. Then nothing changes.
- **A draft lists as still to settle just the concerns that its changes would leave.**
- **A household with no harvest is always offered an exchange,** if it has an unsown plot that could
  be sown with no sowing made too soon. That the exchange gives it a harvest is only tested.

These hold of edits to the village.

- **Each edit makes only the changes described above, and a refused one makes none.** That's adding,
  changing or removing a household or a plot, and setting neighbors, a last crop, past grazing, the
  rules or the plan's length. Closing a year moves the plan on by one, and forgets no sowing.
- **A plot's new area is refused just when a planned year's parts wouldn't fit,** and a closed
  year's parts are cut in the order given above, and no more than they have to be.
- **A join leaves every household with as much land as it had, and changes no third plot's plan.**
  It's made just when the plots are neighbors with one owner and within the limit on area, and
  otherwise nothing changes. The joined plot's name, place, area, neighbors, plan, past crops, loans
  and the rest that it needs are as described above.

The compiler also checks all of the page's controls, to see that **an exchange or a draft is applied
only by way of Agree's check.** The saved village otherwise changes only by a drag, a plot's menu,
"Lend part…", the Village screen, a new or opened village, Undo and Redo. This doesn't say that each
of those saves the right change, and it rests on Stet's experimental model of a page.

### Checked as the page runs

- How the search chooses isn't proved. Each exchange goes through the proved check before it's
  offered, and so does a whole draft each time that its loans are worked out. Both go through it
  again when agreed.
- The rule on planned loans goes through a proved check each time that a draft's loans are worked
  out. Another check sees that **a finished draft leaves nobody short in a year when another
  household could spare part of its own crop.** A draft that failed either wouldn't be shown.
- A village that's read from storage or a file is refused if a plot lacks a use for some year, has
  parts that exceed it, or names a plot or a household that isn't there.

### Only tested

- Everything else under "What exchanges and drafts put first" and "How a draft is made" is only
  tested, and the search can miss an exchange that exists. The reviews that it keeps as it works are
  compared with whole ones. What a lender can spare is compared with every way of sowing its plots.
- A draft's rotations are compared with every way of sowing a household's plots, in plans of up to
  eight years. Plans of twenty are tried with a rotation that's known to fit. A new village's draft
  must also give each household its share every year, if its plots of that size could, sown in turn.
- Dividing a crop, turns and the order of lenders are compared with handing it out 0.01 ha at a
  time, and the order of lenders is checked again in finished drafts.
- Tests find that no draft leaves a household without a harvest while one of its unsown plots could
  be sown, or more of a plot could safely be lent to it without reducing a planned loan. Where the
  land raises no concern, a draft keeps your loans and sows no plot that its year could do without.
- They find that a draft feeds one landless household in as many years as one lender's spare plots
  could. With several of either, it may miss a better way to share them.
- Tests read back what the page draws and words, including the parts, Loans, the forms' advice, and
  an exchange's steps, benefit and drawbacks. They see that a button agrees to what's shown beside
  it.
- They see that the forms save what you entered, with just the neighbors that you entered, and that
  Drop asks first. Dragging, files and all of "Saving, Undo and other tabs" are only tested too.
- A printout is tested to fit a landscape A4 sheet with its parts set apart. That's tried in
  Chromium's print styles, and not on paper.

## The code

| In site/src | What it has |
|-|-|
| rules/ | The village, its loans and their account, joining plots, its concerns, and the check on exchanges |
| rules/proofs/ | The longer proofs about those |
| search/ | Finding exchanges, and sharing out a year's crops. Begin at suggest.stet |
| search/draft.stet, search/draft/ | The order of a draft's stages, and what only a draft uses |
| map/ | The fields' outlines, and the drawings |
| views/ | The screens and forms |
| desk.stet | The saved village, and Undo |
| as_seen.stet | Refusing a change over another tab's work, which errands.tests tries for every form |
| rescue.stet | Keeping a saved village that can't be read |
| notices.stet, proposals.stet, plots.stet, words.stet | The page's sentences |
| readme.tests | The example above, as a test |

The board, the tables, zooming, undo, dialogs, menus, tabs, toasts, tooltips, shortcuts and the
neighbor picker are Stet's own parts. Four others were left.

- extra/panes isn't used, since the page scrolls as a whole and has nothing to resize.
- data_table's grid isn't, since a cell of the plan is picked from a menu, and isn't typed or
  pasted.
- extra/zoomable isn't used on the map where fields are arranged, since a drag there moves a field.
- combobox's SearchableSelect isn't used for the plots to join, since it's made for a form that's
  sent with `form`. They're plain lists in order of name, in which typing finds a plot.
