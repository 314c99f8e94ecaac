# Quinoa Field Rotation

A year-by-year board for a highland village. It moves fields through sowing, rest and grazing, and
keeps a harvest for every household. It runs in the browser, with no server. It's written in Stet,
whose pages are experimental, and it has only been tried in Chromium.

    stet run --watch    # serves it at http://127.0.0.1:8080
    stet test           # runs the tests
    stet prove          # proves the claims
    stet release        # writes the site to site/dist

## Using it

A first visit shows a made-up village. **Start your own** replaces it.

- **Village** is where the secretary enters households and their shares, plots and their neighbors,
  and the assembly's rules. She can also arrange the map, close a year that's over, and download or
  open a copy. The village is otherwise saved only in this browser.
- **Plan** shows one year. Drag a card among Sown, Resting and Grazed, or click a field to change
  its use or lend its crop. Each concern is listed with the exchanges that were found for it. Point
  at one to see it on the map, and press **Agree** to make it. **Draft all years** strings exchanges
  into a whole plan, to look over before it's used.
- **All years** has the whole plan on one sheet, to edit or print.

Undo and Redo (Ctrl+Z and Ctrl+Shift+Z) go back 200 steps, until the page is reloaded or another tab
changes the village.

## Where the brief was silent

- A **share** is the least area that a household should harvest each year. A plot can be **lent**
  for a year, and its crop then counts for the borrower alone. The secretary may lend any plot by
  hand, even one that its owner needs, and that doesn't stop other exchanges.
- The secretary may plan a sowing **too soon**. It's flagged, it starts the plot's rest again, and
  it counts toward nobody's share.
- The assembly says whether **grazing counts as rest**. For a newly entered plot, every year between
  its last crop and the plan counts as rest. A year that's closed keeps its real use.
- A plot is **bare** for an agreed number of years after a harvest, unless it's sown again. Bare
  neighbors make a **stretch**, which is a concern if it's over the agreed area. That can be a single
  large plot. A bare plot that's grazed still counts as pasture.
- The **map** is a sketch, and doesn't show areas. Only the neighbors that were entered count.
- A column is in order of name, so where a card is dropped within it doesn't matter.
- A plan has up to 20 years, and a rest up to 15. A printout has room for about 12.

## What comes first

A small harvest every year is better than a full share followed by nothing. A household's harvest
from its own land comes before loans to others, pasture, grazing beside crops and bare stretches.
Whatever concerns that leaves are still listed.

- A **draft** first mends early sowings and sows each household's own plots in turn, through all the
  years. It adds a second plot in a year only if no other year would go without. Then it lends what
  the owners can spare, and works on the other concerns.
- A household with **no harvest**, and a plot of its own that could be sown with no sowing made too
  soon, is always offered an exchange.
- Apart from that sowing, the search **passes over** an exchange that sows, lends or grazes a plot
  and leaves its owner more years with no harvest and nothing to sow. It doesn't hold back a plot
  that would only make another year's harvest larger.
- An owner's land is offered as a **loan** only once its own share for that year is in the plan. So
  in a new village, a household with no land is offered nothing until others have sown, or there's
  a draft.

## The rules that it keeps

These are proved of the code in site/src/rules and site/src/search, for every village:

- **Each plot has exactly one use each year.** Setting it leaves every other plot's and year's use
  alone.
- **No exchange sows a plot before its rest is complete,** or makes a later sowing too soon. Nor does
  one take a household below its share in any year, or take anything from one that's short. The
  search isn't proved: whatever it finds goes through a proved check, and again when it's agreed. A
  whole draft is checked in the same way on every call.
- **No exchange adds a loan unless the plot's owner then has its full share that year.** Passing a
  loan to another borrower counts as adding one. This is part of the same check.
- **Every planned year is reviewed from the plan as it stands,** so changing one rechecks all the
  later ones. A sowing is flagged just when it's too soon, and closing a year forgets none.
- **A household is named just when it's below its own share,** whatever the others harvest. One for
  which nothing is sown is always named.
- **Grazing beside a crop is flagged** at just the borders where it happens.

These are only tested:

- Bare stretches, which are compared with a plain walk over generated villages, and the pasture total.
- That exchanges are found, and that each improves the plan or sows a short household's own plot.
  The search can miss one that exists.
- That a new village's draft gives a harvest every year to each household whose own plots, sown in
  turn, could, and its share if those plots are each that large. It's compared with every way of
  sowing them, over generated villages.
- That no draft leaves a household without a harvest while one of its unsown plots could be sown,
  and the rest of "What comes first".
- That the page draws and words what the rules say, and its dragging, forms, saving, files and undo.

In a village of 120 plots, 30 households and 10 years, a move took about a quarter of a second, and
a draft from nothing about two seconds. The largest that was tried has 20 years and too little land
for the shares, and its draft took under 20 seconds.

## The code

| In site/src | |
|-|-|
| rules/ | The village, its concerns, and the check on exchanges |
| search/ | Finding exchanges and drafts |
| map/ | The fields' outlines, and the drawings |
| views/ | The screens and forms |
| desk.stet | What's saved, and Undo |
| notices.stet, proposals.stet, plots.stet, words.stet | The page's sentences |

The board, the tables, zooming, undo, dialogs, menus, tabs, toasts, tooltips, shortcuts and the
neighbor picker are Stet's own parts. Three others were left:

- extra/panes, since the page scrolls as a whole and has nothing to resize.
- data_table's grid, since a cell of the plan is picked from a menu, and isn't typed or pasted.
- extra/zoomable on the map where fields are arranged, since a drag there moves a field.
