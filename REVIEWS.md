# Reviews

## 2027-01-09, at 44610a4

**Tried on the page:** joins in a row, at the limit, with a double click, and with Undo and Redo.
Two tabs with a form open, full and damaged storage, areas typed in English and Spanish, the
keyboard, and printing the example to a PDF. Drafts of 240 to 480 plots over ten years took 15 to 80 s.

**Tried on the rules:** drafts and exchanges for over 40,000 generated villages, some after closing a
year and joining plots, and 2,500 with areas of 0.01 to 10,000 ha, rests up to 15 years and plans up
to 20. None panicked, and no draft left a sowing too soon. No proved rule was seen to fail.

Unless a case says otherwise, the village is that of TICKET.md's cases, which is `four_strips` in
site/src/pages.tests. Mamani holds Alto, Bajo and Cerro, and Apaza holds Duna.

### Bugs, worst first

**1. A neighbor that's typed but not picked from the list is dropped without a word.**
- Input: in 2027, sow Alto and Duna and graze Cerro. Edit Alto, type "Cerro" in Neighbors, where it
  says "Type a plot's name", and click Save. It's the same after Tab, which closes the list and
  leaves "Cerro" in the field.
- Right: Cerro becomes a neighbor, or the form stays open and says that it hasn't been added.
  README.md says that the forms pass on what was typed, and the warnings of grazing and wind rest on
  these borders.
- Seen: the form closes with no message, and Alto still borders only Bajo and Duna. Plan says
  "Nothing to settle", and that no pasture borders a crop, while llamas graze beside Alto's.

**2. A plot's form is saved although another tab has changed what she chose in it.**
- Input A: open "Add a plot", and enter Era, held by Apaza, 1 ha, with Bajo picked as its neighbor.
  In another tab, keep Alto and join Bajo to it. Save the first tab's form.
- Input B: open "Add a plot", and enter Era, held by Apaza, 1 ha, last sown in 2026. In another tab,
  open a copy of Salinas, which is planned from 2030 and has one household, Colque. Save the form.
- Right: both are refused with a message. README.md says "A form isn't saved if another tab has
  changed what it shows since it was opened."
- Seen: in A, Era is saved with no neighbors and no message, so grazing and wind along that border
  go unflagged. "Edit plot" does the same if another tab removes a neighbor that she has just
  picked. In B, Era is added to Salinas, held by Colque and last sown in 2029.

**3. A draft cancels a planned loan to feed another household, though the plot stays sown.**
- Input: only 2027 is planned, each share is 1 ha, and the least pasture is 1 ha. Apaza holds Alto
  (1 ha, resting) and Cerro (2 ha, sown). Mamani holds Bajo (1 ha), which borders both and is lent
  whole to Apaza. All were last sown long ago. Press "Draft all years".
- Right: the loan stays, and Apaza lends 1 ha of Cerro to Mamani, as the draft has it when the least
  pasture is 0. README.md says "Loans already planned aren't reduced to even things out, even if a
  borrower doesn't need one."
- Seen: "Graze Alto" and "Mamani takes back Bajo". That does nothing for the land, since "Llamas on
  Alto are beside the crop on Bajo" is still to settle. The step is listed, but she can only take or
  leave the whole draft. About 1 in 120 small generated plans lost some of a loan on a plot that
  stayed sown.

### For the owner to decide

Each was seen on the page. README.md allows it, or it looks deliberate, but it could hurt someone.

1. **Editing a plot rewrites the loans of closed years, with no warning.** Mamani lent 0.5 ha of Alto
   in a year that's now closed. She mistypes Alto's area as 0.1, saves, and corrects it to 1. Loans
   now says that Apaza borrowed 1 ha. Giving Alto to Apaza wipes the debt out. The account decides
   who lends first in a draft.
2. **A draft can leave a household short when its own land is enough.** Six years are planned, with
   a rest of 1 year and no pasture needed. Mamani has a share of 1 ha, two plots of 0.6 ha that were
   last sown in 2025, and two of 0.4 ha. One of each would give its share every year. The draft sows
   1.2 ha and 0.8 ha in turn, so Mamani is short in three years. No exchange is found for 2028, and
   a second draft says that it "may need more land".
3. **A join can take away a borrower's harvest, and the form doesn't name the borrower.** Alto is
   lent whole to Apaza in 2027, and Bajo was sown in 2026. Keeping Alto, the form says that its crop
   becomes too soon. Apaza then has no harvest, and Loans still has it borrowing 1 ha. This follows
   from README.md's first open question.
4. **An exchange that passes on a whole loan doesn't say who loses it.** Cerro is lent to Apaza, who
   has its share without it. The offer reads just "Mamani lends Cerro to Choque. Settles this."
5. **Removing a plot takes another tab's new plan for it.** With "Edit Bajo" open, another tab lends
   0.3 ha of Bajo to Apaza. Remove goes ahead, where a join would be refused.
