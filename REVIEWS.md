# Reviews

## 2027-01-09, at 44610a4

**Tried on the page:** joins in a row, at the limit, with a double click, and with Undo and Redo.
Two tabs with a form open, full and damaged storage, areas typed in English and Spanish, the
keyboard, and printing the example to a PDF. Drafts of 240 to 480 plots over ten years took 15 to 80 s.

**Tried on the rules:** drafts and exchanges for over 40,000 generated villages, some after closing a
year and joining plots, and 2,500 with areas of 0.01 to 10,000 ha, rests up to 15 years and plans up
to 20. None panicked, and no draft left a sowing too soon. No proved rule was seen to fail.

Unless a case says otherwise, the village is that of TICKET.md's cases, which is `four_strips` in
site/src/pages.tests. Mamani holds Alto, Bajo and Cerro, and Apaza holds Duna.

### Bugs, worst first

**1. A neighbor that's typed but not picked from the list is dropped without a word.**
- Input: in 2027, sow Alto and Duna and graze Cerro. Edit Alto, type "Cerro" in Neighbors, where it
  says "Type a plot's name", and click Save. It's the same after Tab, which closes the list and
  leaves "Cerro" in the field.
- Right: Cerro becomes a neighbor, or the form stays open and says that it hasn't been added.
  README.md says that the forms pass on what was typed, and the warnings of grazing and wind rest on
  these borders.
- Seen: the form closes with no message, and Alto still borders only Bajo and Duna. Plan says
  "Nothing to settle", and that no pasture borders a crop, while llamas graze beside Alto's.

**2. A plot's form is saved although another tab has changed what she chose in it.**
- Input A: open "Add a plot", and enter Era, held by Apaza, 1 ha, with Bajo picked as its neighbor.
  In another tab, keep Alto and join Bajo to it. Save the first tab's form.
- Input B: open "Add a plot", and enter Era, held by Apaza, 1 ha, last sown in 2026. In another tab,
  open a copy of Salinas, which is planned from 2030 and has one household, Colque. Save the form.
- Right: both are refused with a message. README.md says "A form isn't saved if another tab has
  changed what it shows since it was opened."
- Seen: in A, Era is saved with no neighbors and no message, so grazing and wind along that border
  go unflagged. "Edit plot" does the same if another tab removes a neighbor that she has just
  picked. In B, Era is added to Salinas, held by Colque and last sown in 2029.

**3. A draft cancels a planned loan to feed another household, though the plot stays sown.**
- Input: only 2027 is planned, each share is 1 ha, and the least pasture is 1 ha. Apaza holds Alto
  (1 ha, resting) and Cerro (2 ha, sown). Mamani holds Bajo (1 ha), which borders both and is lent
  whole to Apaza. All were last sown long ago. Press "Draft all years".
- Right: the loan stays, and Apaza lends 1 ha of Cerro to Mamani, as the draft has it when the least
  pasture is 0. README.md says "Loans already planned aren't reduced to even things out, even if a
  borrower doesn't need one."
- Seen: "Graze Alto" and "Mamani takes back Bajo". That does nothing for the land, since "Llamas on
  Alto are beside the crop on Bajo" is still to settle. The step is listed, but she can only take or
  leave the whole draft. About 1 in 120 small generated plans lost some of a loan on a plot that
  stayed sown.

### For the owner to decide

Each was seen on the page. README.md allows it, or it looks deliberate, but it could hurt someone.

1. **Editing a plot rewrites the loans of closed years, with no warning.** Mamani lent 0.5 ha of Alto
   in a year that's now closed. She mistypes Alto's area as 0.1, saves, and corrects it to 1. Loans
   now says that Apaza borrowed 1 ha. Giving Alto to Apaza wipes the debt out. The account decides
   who lends first in a draft.
2. **A draft can leave a household short when its own land is enough.** Six years are planned, with
   a rest of 1 year and no pasture needed. Mamani has a share of 1 ha, two plots of 0.6 ha that were
   last sown in 2025, and two of 0.4 ha. One of each would give its share every year. The draft sows
   1.2 ha and 0.8 ha in turn, so Mamani is short in three years. No exchange is found for 2028, and
   a second draft says that it "may need more land".
3. **A join can take away a borrower's harvest, and the form doesn't name the borrower.** Alto is
   lent whole to Apaza in 2027, and Bajo was sown in 2026. Keeping Alto, the form says that its crop
   becomes too soon. Apaza then has no harvest, and Loans still has it borrowing 1 ha. This follows
   from README.md's first open question.
4. **An exchange that passes on a whole loan doesn't say who loses it.** Cerro is lent to Apaza, who
   has its share without it. The offer reads just "Mamani lends Cerro to Choque. Settles this."
5. **Removing a plot takes another tab's new plan for it.** With "Edit Bajo" open, another tab lends
   0.3 ha of Bajo to Apaza. Remove goes ahead, where a join would be refused.

## 2027-01-09, second review, at 9ba1be1

The code is as the first review found it, so its bugs still stand, and aren't repeated here.

**Tried on the built page, in Chromium:** copies that are cut short, opened twice or oddly named, and
getting a replaced village back. Undo inside forms, in a frozen tab and after the browser's Back.
Dragging by mouse and by touch, odd names, odd parts, areas in Quechua, Aymara and Arabic browsers,
and printing 120 plots to a PDF. Drafts of 120 to 300 plots, most with too little land or with
landless households, took 1 to 25 s.

**Tried on the rules:** 12,000 generated villages, each drafted twice and searched for exchanges
before and after. About 3,000 more with one crop planned by hand, against every way of sowing them.
None panicked. No proved rule was seen to fail.

Unless a case says otherwise, 2027 to 2032 are planned, a plot rests 1 year, the least pasture is 0,
and a bare stretch may be 10 ha. Each share and each plot is 1 ha, no plots are neighbors, and each
was last sown long ago and rests. Every case was seen on the page.

### Bugs, worst first

**1. With one crop planned by hand, a draft leaves a year with no harvest though the land is enough.**
- Input: Mamani is the only household, and holds Alto and Bajo, entered in that order. Sow Alto in
  2030, and press "Draft all years".
- Right: Bajo in 2027, 2029 and 2031, and Alto in 2028, 2030 and 2032. That keeps her crop, and
  leaves nothing to settle. SPEC.md asks for a harvest for every household, and README.md puts a
  harvest every year from its own land first, though it tests that only for a new village.
- Seen: Alto in 2027, Bajo in 2028, and "Mamani has no harvest" in 2029. Once that's used, no exchange
  is found for 2029, and a second draft says that it "may need more land, or a change to the rules
  or the shares". Without her crop, the draft settles every year. It happened in 311 of 3,098
  generated villages that had one planned crop, and whose own plots could give a harvest every year.

**2. "Open a copy" warns of one village, and replaces another.**
- Input: in a village named Llica, choose a copy of Salinas, and leave the question open. In another
  tab, start a new village, Nueva, and add a household. Go back to the first tab, and press Open.
- Right: it's refused with a message, as Close and Drop are. README.md says that a replaced village
  isn't kept "since she's warned first", and that forms never overwrite another tab's work.
- Seen: the question still says "It takes the place of Llica", and Salinas takes the place of Nueva
  with no message. Undo is off in the tab that made Nueva. Only the first tab's Undo brings it back,
  and after a reload it's gone. The form "A new village" is also saved after another tab has replaced
  the village, which README.md rules out, though there the name in the warning does change.

**3. Typing a neighbor's exact name and pressing Enter adds a different plot.**
- Input: only 2027 is planned. Apaza holds Alto (sown), Pampa (grazed) and Jacha Pampa. Edit Alto,
  type "Pampa" in Neighbors, press Enter, and Save.
- Right: Alto borders Pampa, whose whole name she typed, and the llamas beside its crop are flagged.
- Seen: Alto borders Jacha Pampa, which is first in the list, and Plan says "Nothing to settle". The
  form does show the wrong name before she saves.

### For the owner to decide

README.md allows each of these, or it looks deliberate, but it could hurt someone.

1. **A draft lends land that its owner needs just after the plan ends.** A plot rests 7 years, Mamani
   holds eight plots, and Apaza none. That's just enough for Mamani's share every year. The draft
   lends two of them, in 2027 and 2028. Once 2027 is closed, Mamani has no harvest in 2033, and no
   exchange or draft finds one. A new village has six years whatever its rest, and nothing says that
   a plan should be longer than the rest.
2. **An exchange for a later year can use up an earlier year's land, and names no drawback.** Only
   2027 and 2028 are planned. Mamani holds Alto, and Bajo (0.8 ha, last sown 2026). In 2028 the first
   offer is "Sow Alto. Settles this." Mamani can then have no harvest in 2027, where "Sow Bajo" would
   have left it one in both years. A loan can cost a share in the same way. Make Bajo 1 ha and sown in
   2028, give Mamani Cerro (0.1 ha), and add Apaza with no land. The first offer in 2028 lends Alto to
   Apaza, which leaves Mamani only Cerro for 2027.
3. **An exchange can swap a household's own crop for a loan, over grazing.** The example's first
   screen offers "Rest Chullpa + Quispe lends 1 ha of Apacheta to Mamani. Settles this." Chullpa is
   Mamani's only crop that year. README.md puts a household's own harvest before grazing beside
   crops, but forbids the swap only in a draft.
4. **A draft says that no exchange improves the plan, while Plan offers one.** Only 2027 and 2028 are
   planned. Apaza holds Alto, and Choque holds Bajo (2 ha). The draft sows both in 2027, so nobody
   harvests in 2028. Once that's used, Plan offers to lend Apaza half of Bajo in 2027 and sow Alto in
   2028, with no drawback. A second draft says "No exchange was found that improves this plan".
5. **Two households can have names that look the same.** "Doña Felipa" can be added again with two
   spaces in it. Plan then says "Doña Felipa has no harvest" twice, and she can't tell which is which.
