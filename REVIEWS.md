# Reviews

## 2027-01-09, of 1fe7b83

### Bugs

Both are in **Paste blocks from a spreadsheet,** starting from the example town. Here → is a tab.
The rows were written by hand, since no spreadsheet program was at hand.

1. **Ditto marks lose a block, and the paste reports success.** Paste:

       East→Ward 1→H1→10→2→6→100→5
       "→Ward 1→H2→10→2→6→100→5
       "→Ward 2→H3→10→2→6→100→5

   - Right: three blocks and 9,000 more residents, or else a refusal that names row 2. A row that's
     dropped understates the residents, and so the shortfalls.
   - Seen: "Added 2 blocks, and updated 0.", with no warning. There's no H2, and the town has 50,429
     residents in place of 53,429. H3 is in a new sector called "Ward 1 H2 10 2 6 100 5".

2. **A name with quotation marks stops the whole paste, for a reason that's untrue.** Rename G2 to
   `Block "G"`, which the form accepts, and paste:

       North Extension→Phule Colony→Block "G"→6→1.1→4.2→150→4.5

   - Right: that block is updated, since README.md matches a row by its sector, neighborhood and name.
   - Seen: "Row 1: Its quotation marks don't match up.", though they do, and nothing is pasted. A new
     block called `"A" Block` is refused in the same way. Only `"Block ""G"""` works.

### For the owner to decide

Each was seen. None breaks README.md, but each can give a wrong figure with no warning.

- **Should a heading in acres be refused?** Under "Size (acres)", "Roads (acres)" and "Housing
  (acres)", a row of 10, 2 and 6 becomes 10.00 ha with 600 homes, at 100 to the hectare. It's really
  4.05 ha with 242. The form does ask for hectares.
- **Should a heading in her own words be confirmed?** With "Sector, Neighbourhood, Block, Area,
  Residential, Road, Density, Household", a row of 10, 6 and 2 gets 6 ha of roads and 2 of housing, so
  1,000 residents in place of 3,000.
- **Should Duplicate copy a facility that counts toward no standard?** Remove the Hospital standard,
  and duplicate Gandhi Bazaar. Taluk Hospital now stands twice, and the notice calls the copy "1
  site". Move the copy to Riverside, add Hospital again for each sector, and count both toward it.
  Nothing is asked, and the one hospital's 60,000 places are credited to both sectors.
- **Should a move ask when it brings two entries for one facility together?** Move C2 to Neem Bagh,
  add Kaveri Vidyalaya to it for 5,000, and move it back. Kaveri Nagar's Primary school reads "Met",
  though one such school leaves 3,739 unserved. Nor is anything asked when a school that shares with
  Kaveri Nagar is renamed Kaveri Vidyalaya.
- **Should a paste notice a renamed block?** Rename F1, and paste its old row. The town gains a second
  such block and 1,953 residents, unasked.
- **Should spaces inside a name be ignored?** A pasted "Fort Ward" with a no-break space makes a
  second neighborhood, and the schedule shows both as "Fort Ward". Two spaces in a row also make a
  name that looks the same and is treated as different.

### What else was tried

All of it was in Chromium, and found nothing.

- 30 random towns with shares, each through Open, Duplicate, Find land and Release. Land use and Still
  to find matched a separate calculation, and Duplicate changed nothing but the new area.
- Double clicks, Undo from the keyboard behind a form, changing and ending rows in the share form, and
  a drag on the map against its forecast.
- Two tabs, a frozen tab, Back to a cached page, full storage, a stored plan that was cut short, and
  killing the browser just after a change.
- Files that were empty, cut short, doubled or overfull, or had a byte order mark or odd ids.
- Names in Devanagari, of over 80 letters, or like formulas and markup, in the CSV. Printing on A4,
  with long names and four decimals.
- Towns of up to 1,200 blocks, with up to 15 standards and little free land. Pasting 1,200 rows took
  under 5 s, and every other step that was timed took under 2 s.

Two slips, planted in a scratch copy, left `stet prove` passing: changing a standard ended every share
in the town, and Duplicate added an empty neighborhood or sector in place of the copy. README.md now
calls those parts only tested.

## 2027-01-09, second review, of d0307bd

The code is as it was for the review above, so its bugs and questions stand, and aren't repeated.

### Bugs

There's one, and it's small. It gives no wrong figure, and Undo takes it back.

1. **A site's menu can pass to another site, so that Remove takes the wrong facility.** In the example
   town, select A1. With the keyboard, open Zilla Parishad School's menu, choose Edit, and save, even
   with nothing changed. Then press Enter, End and Enter, to remove it.

   - Right: the focus returns to the menu that opened the form, and the school is removed.
   - Seen: the two sites change places in the list, and the focus is on Fort Dispensary's menu. The
     dispensary is removed, with no question or notice, and the school stays.
   - A menu that's open changes its site too. Open the school's menu, save that same form in another
     tab, and come back and choose Remove. The dispensary goes. Or remove the school, open the
     dispensary's menu, press Ctrl+Z and choose Remove. The school goes. Each time the menu should
     have closed, or stayed with its site.

### For the owner to decide

Each was seen, starting from the example town. None breaks README.md. Here → is a tab.

- **Should a form say what it costs in homes?** Reserve and Find land do, but the forms for a facility
  and a standard don't, so a slipped decimal point lowers the population unasked. A facility of 4 ha
  in C3, meant as 0.4, takes it from 2,673 residents to 891. After Find land for the town, giving
  Primary school 4 ha takes the town from 41,006 to 31,214, and the notice speaks only of 4 released
  sites. Typing 0.4 again doesn't bring those sites back, though Undo would.
- **Should a paste notice a subtotal?** After two blocks of 10 ha in Ward 1, the row
  `East→Ward 1→Total→20→4→12→100→5` becomes a third block, and their 6,000 residents count twice. The
  page does say "Added 3 blocks". A total with no density is refused.

### What else was tried

All of it was on the released site, in headless Chromium.

- About 8,700 random clicks, keys and form entries, in one tab, in two, and at a phone's width. Nothing
  panicked. After each, the outline, residents, homes and cards on the screen matched a separate
  calculation from the stored plan.
- Find land in 216 small random towns, with standards at all four levels, for the town or a part of
  it. A separate search found no cheaper place, and no site left out that fitted outright or after one
  move. It didn't try swaps.
- Dragging in the outline, and moving by its keys, to right and wrong levels. Move to among 120
  neighborhoods, and by touch. Editing a facility's standard and block, and Mark as built.
- A plan left by an earlier version and then replaced, storage that's blocked, and opening a second
  tab while a form is open.
- Printing in dark mode, with a site that has six shares, and for 1,200 blocks, which takes 54 sheets.
- 52 standards, mistyped ones such as a site for every person, and 300 blocks in one neighborhood.
  The slowest step took under 3 s, and was releasing 1,959 spare sites in a town of 600 blocks.
- Odd names for downloaded files. Download CSV gave no file for a town whose name has 78 Devanagari
  characters, and did for 75. That looks like the limit on a file name's length, so it isn't counted.
