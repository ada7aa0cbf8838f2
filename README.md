# Neighborhoods and Their Amenities

This is a web page for a town planner in an Indian state. She nests housing blocks into
neighborhoods, sectors and a town, and enters her directorate's standards for schools, parks and
clinics. The page totals the residents, credits the facilities that exist, and works out how much
land each area still has to find. Reserving that land can displace homes, so it recalculates both,
and it gives her a land schedule for any area. It has no server, and keeps the plan in the browser.

## Running it

It's written in Stet. **Stet's pages are experimental,** and this one has only been tried in Chromium.

    stet run --watch    # serves it at http://127.0.0.1:8080, with Node 22.15 or later
    stet prove          # proves the claims
    stet test           # runs the tests, which need Chromium
    stet release        # writes the site to site/dist

## An example

The first visit shows Navagram, a made-up town whose standards are only examples. It has 44,429
residents, and 31 sites to find. If you've changed it, **New** and then **Example town** bring it back.

1. Select **Phule Colony** in the outline. It has 1,410 homes and 6,345 residents, and has to find
   1.80 ha for 4 sites.
2. Open its **Primary school** card, which says "6,345 unserved, 2 sites short". The map shows that
   Fort Ward has 4,561 places to spare, but those don't count here unless they're shared.
3. Choose **Find land for 4 sites.** It proposes a primary school and a local park in each of G1 and
   G2. Only 0.70 ha is unassigned, so the homes would go from 1,410 to 1,245, and the residents from
   6,345 to 5,603.
4. Choose **Reserve 4 sites.** The town now has 43,687 residents, and 27 sites to find.
5. Open **Land schedule.** Under Still to find, it says "Nothing is short at this level or below it."
   Under Land use it has these figures, with land in hectares. You can print it, or download it as CSV.

   | Area | Housing | Roads | Amenities | Unassigned | Size | Homes | Residents |
   |-|-|-|-|-|-|-|-|
   | Phule Colony | 8.30 | 2.50 | 1.80 | 0.00 | 12.60 | 1,245 | 5,603 |
   | G1 | 4.70 | 1.40 | 0.90 | 0.00 | 7.00 | 705 | 3,173 |
   | G2 | 3.60 | 1.10 | 0.90 | 0.00 | 5.60 | 540 | 2,430 |

6. To add a block from a spreadsheet, go back to **Plan** and select Navagram. Choose **Paste blocks
   from a spreadsheet** in its ⋯ menu, paste these two lines, and choose **Add blocks.**

       Sector, Neighborhood, Block, Size, Roads, Housing, Homes per ha, People per home, Built
       Riverside, Ashok Vihar, D4, 8, 1.6, 5.6, 100, 4.5, no

   The page says "Added 1 block, and updated 0.", and D4 has 2,520 residents. Size, Roads and Housing
   are in hectares. The heading and the Built column can be left out, and tabs can take the place of
   the commas.

site/src/readme.tests follows these steps, and checks their figures.

## Planning your own town

1. Under **Standards,** enter how many people each amenity serves, at which level, and its land.
2. Choose **New** for an empty town. Under **Plan,** add its sectors, neighborhoods, blocks and
   existing facilities, or paste its blocks. **Duplicate,** in the menu of any area but the town,
   repeats that area's layout.
3. Regroup by dragging on the map or in the outline, or with **Move to** in an area's menu. On the
   map, a drag says what it would change before you let go.
4. Open an amenity to see where it's short, and **Reserve** a site in the block that you choose. Or let
   **Find land** propose all of an area's sites. If some are later no longer needed, the page offers
   to **Release** them.
5. Give some of a site's places to another area with **Share places** in its menu. Beside Reserve,
   **Share** lists the sites that could help a short area.
6. Print or download any area's **Land schedule.** **Save a copy** writes the plan to a file.

Every change can be undone until the page is left, or another tab changes the plan. That also closes
any form or question that's open. A change is saved as it's made, and outlasts a crash. A
half-filled form isn't kept. If the stored plan can't be read, the page shows the example, and offers
that text as a download, exactly as it's stored, until the next change takes its place.

## What the brief left open

A directorate may do some of these differently, so check them first.

### Land and homes

- All land is in blocks, and every block is in a neighborhood. Enter open land or a main road as a
  block with no housing.
- Land is exact to the square meter. Homes are rounded down, and residents up, block by block.
- A site has to fit inside one block. It takes unassigned land first, and then planned housing. It
  never takes roads, or the homes of a block that's marked as built.
- The map is a sketch that's sized by land. Nothing here knows about distance or which blocks touch.

### Sites and shortages

- A *site* is an existing facility, or land that's reserved for one. Its capacity is a population, and
  not seats or beds.
- A site's *own area* is the one around it at its standard's level, and the code calls that its
  *catchment.* The site serves that area, apart from the places that it shares. It moves with its
  block.
- Each area at a standard's level rounds its shortfall up to whole sites, so one resident too many
  needs a site.
- "Land to find" is for today's residents. Less may do once sites have displaced homes.
- Reserved sites follow their standard when it's changed. If they no longer fit a block, its unshared
  ones are released first, and then its shared ones, from the last in the block.

### Find land and Release

- Find land only adds reserved sites, up to 500 at a time, each in the area that it serves. It never
  moves or releases a site that was there before. A search that stopped at 500 lists fewer if some
  then turned out to be spare.
- No site that it proposes has a *cheaper place.* That's another block in the area that the site
  serves, with room for it, where moving that one site gives the town more homes, and gives no area
  more sites to find under any standard. So it can keep a site that looks spare, or leave one on
  housing beside free land, if the homes that would come back would leave some area shorter.
- Between blocks that cost the same, a site goes to the one with the fewest of its kind, then the
  fewest sites, and then the first in the outline.
- Unless it stopped at 500, it leaves out no site that would fit after **moving one proposed site, or
  swapping two** between their blocks. Each stays in the area that it serves, and the town has to be
  left with fewer sites to find, and no area with more under any standard. That may cost homes, and
  the cheapest way is tried first.
- **It doesn't always find the best plan overall.** It doesn't swap sites just to save homes, and
  sites may gather in one block. It tries no longer chains of moves, so a site that it found no room
  for may still fit some other arrangement.
- A reserved site is *spare* if it has no share, its own area can do without it, and the homes that
  would come back leave no area with more sites to find. Release takes those one at a time: the one
  that gives back the most homes, then the first in the outline, and then the first in its block.
- Find land and Release count shares, and never make, change or end one.

### Sharing a site's places

- A site, existing or reserved, can give whole places to any other area at its standard's level, with
  one share for each area. Its own area keeps the rest, even if that leaves it short. The planner
  judges what's near enough.
- A site's shares together can't exceed its capacity, so an edit that would leave it less is refused.
  Shares that the same edit ends aren't counted.
- An area is settled from the places that it keeps and receives. Received places count as existing or
  reserved, as their site does. The land stays where the site stands.
- A short area is offered the sites that could help. Each suggests the least of that area's unserved
  people, the spare places in the site's own area, and the site's unshared places.
- The form forecasts the site's own area and each that it shares with, and not the areas above them.
- Shares move with their site, and stay through renaming, pasting and Mark as built. A share ends when
  its site, standard or receiving area is removed, the site counts toward something else, the standard
  changes level, or a move makes the receiving area the site's own. The page says how many ended.
- A saved plan mentions shares only for the sites that have any. A file whose shares break these rules
  is refused.

### Names

- Wherever names are compared, **any run of spaces, of any kind, counts as one space.** A name is kept
  as it was typed.
- Areas may have the same name. Lists then add as much of the address as tells them apart, as in
  "A (Ward 1, West)", and number the later ones whose whole address is the same.
- A saved plan that has two names alike opens unchanged. But a pasted row whose name fits two areas
  is refused, and so is saving either of two such standards, until one of them is renamed.

### A facility that's entered twice

- The page asks before it saves a facility with the name and standard of another that's in its own
  area, or shared with that area. That includes Mark as built, but not an edit that keeps a
  facility's name, standard and block, or one with no standard.
- It looks only from the facility's own area. Renaming a site, or marking it as built, doesn't ask
  about a namesake in an area that it gives places to.
- Regrouping, changing a level or sharing can bring a pair together unasked, and both are credited.

### Pasting blocks

- Each line is one row, and one refused row keeps the whole paste out.
- Columns are read by their position, in the order of the example above, so a heading that names one
  in the wrong place is refused. A blank Built leaves a block as it was.
- **Nothing is converted,** so land has to be pasted in hectares. If a heading in columns 4 to 8 isn't
  the page's own name for that column, apart from capitals and a closing "(ha)" or "(hectares)", the
  page first asks, once, and says how each would be read. With no heading, it can't tell.
- A cell that's wholly in quotation marks, with any inside it doubled, loses them, as in CSV. Spaces
  around it don't matter. Other paired marks are part of the name, so `Block "G"` can be pasted as it
  is.
- **Dittos aren't filled in.** A row is refused if a `"` has no partner on its line, or if a name is
  only quotation marks, straight or curly.
- A heading can only have quotation marks around whole cells, with no spaces outside them. Such a cell
  may run over several lines, so a stray mark can join a heading to a row that has no figures.
- A row is matched to a block by its sector, neighborhood and name, ignoring capitals. If it would add
  a block with the name of one that's in the plan, and that no row updates, the page asks first, once
  for the whole paste.
- **A renamed block isn't noticed,** so its old row adds it again. **Nor is a subtotal.** One that has
  all of its columns becomes a block, and its residents count twice, so leave such rows out.

### Duplicating an area

- Duplicate makes a new block, neighborhood or sector straight after the original, and selects it. It's
  one Undo, and changes no block that was there. The new area is an ordinary one, with no tie to the
  original.
- Its name is the original's with " copy", or else the first of " copy 2", " copy 3" and so on that's
  free under the same parent, ignoring capitals. Its parts keep their names and their order.
- Each new block has its original's size, roads, planned housing, density, household size and
  reserved sites, and is marked as built if that one is.
- **An existing facility that counts toward a standard isn't copied,** since its capacity would be
  credited twice. In the new block its land goes to any planned housing that it displaced, and is
  otherwise unassigned. No site is reserved in its place, so any shortage shows. One that counts toward
  no standard is credited nowhere, and is copied.
- **No share is copied,** even between two parts of the original, since only the planner gives places
  to an area. A new site keeps all of its places, and a new area receives none.
- The page says what it made, and how many facilities and shares it left out.

### Lists and menus

- Edit and Mark as built keep a site's place in its block's list, and a site that's moved goes last in
  its new block. The focus returns to the site's menu, or to the list if the site has left it.
- Any change to a block's sites closes their menus, so that none passes to another site. An area's
  menu follows the selection.

### The land schedule

- A schedule ends with Shared places if any share's site or receiving area is within its area.
- In the CSV, a name such as 12/3 begins with a ', so that it doesn't open as a date.

## What's proved, and what's only tested

The brief, in SPEC.md, has three rules, and all three are proved of the code that works out the
figures.

- **A facility's capacity is never credited twice, or outside the area that it serves.** Each place
  stays in its site's own area, or goes to the one area that it's shared with. The proof takes the
  plan as it was entered, so **a facility that's entered twice is credited twice.**
- **A surplus in one neighborhood never hides a shortage in another.** Every area above a short one
  shows at least that shortage.
- **Each area's housing, roads, amenities and unassigned land add up exactly to its size,** and so do
  the figures in its land schedule.

That the page shows those figures faithfully is only tested. So are where Find land puts its sites,
which sites Release takes, and pasting. The proofs hold for every plan whose sums don't overflow. They
don't rule out a panic, which stops an edit with an error.

### Proved

The rules are in site/src/rules, which has no vars or views. The last column names their modules
there. The module area is area.stet, with the files in area/.

| Rule | What's proved | Where |
|-|-|-|
| Land adds up | Every area's housing, roads, amenities and unassigned land come exactly to its size, and none is negative. Each is the total of its blocks', as are its homes and residents. | land, block, area |
| Homes and residents come from housing | A block's homes are its housing land times its density, rounded down. Its residents are those homes times its household, rounded up. The homes given up are those that were planned, less those that are left. | block |
| A site keeps what it doesn't share | A site has at most one share for each area, of one place or more. What it keeps is never negative, and with its shares comes exactly to its capacity. | block |
| No capacity is credited twice | Under a standard, what the town's areas are credited with and have to spare comes exactly to the capacity of the sites that count toward it, however they're shared. All the standards together draw on no more than the town's sites hold. | provision, credit_once |
| Only shares move places | An area at a standard's level is served by just the places that its own sites keep, and those that are shared with it. A shared place counts as existing or reserved, as its site does. A larger area's credit and shortfall are the totals of those areas'. | provision |
| Sharing changes no land | Saving a site's shares is accepted just when the site is there and they keep the rules. It changes nothing but that site's shares, so every block keeps its land, homes and residents. If it's refused, it changes nothing. | plan |
| A surplus hides no shortage | If a neighborhood, or any area at a standard's level, is short, every area above it shows at least as many people unserved, and at least as many sites and as much land to find. | provision |
| The sites and land to find are exact | Each area at a standard's level rounds its own shortage up to whole sites. An area's figures are the totals of those, under all the standards at its level or below. It has no site to find just when nobody is unserved under those. | provision |
| An area's room to grow is exact | Before Find land moves a site, it works out how many residents an area can gain without needing another. That figure is exact. How it's used is only tested. | provision |
| Sites reduce the room for homes | A new site takes from housing just what the unassigned land can't give, and never adds residents. A built block keeps all of its housing. | block |
| The schedule agrees with the plan | An area's schedule has a line for each standard, and for each area, site and shortage within it. Every figure of land, homes, residents, people unserved and sites to find on those lines is the plan's. | schedule |
| The schedule adds up | Under Land use, each line's four uses come to its size, and the blocks' lines come to the first line. Amenity land adds up across and down. The three tables that give the amenities' land agree, and the two that give the sites and land to find both come to the area's own figures. | schedule |
| No edit breaks a plan | No two areas have the same id, and nor do two standards. No area is at the wrong level, and a block's sites fit it. No site counts toward a standard that's gone, and a reserved one has its standard's name, capacity and land. Each share goes to an area that's there, at its standard's level, and isn't the site's own. So every plan passes the checks that are made once its JSON is read. | plan, area, block |
| An edit to one block changes no other | A block's new figures are accepted just when its sites still fit. A new site is accepted just when it fits, matches its standard and has only valid shares. A site that's there can always be removed. Each of these changes nothing else, and nothing at all if it's refused. Renaming is only tested. | plan |
| An edited site keeps its place | A site that's edited or marked as built in its own block stays at its position, with the new name, standard, capacity and land, and no other site or block changes. One that's moved leaves its old block's list and goes last in the new one's. A refusal changes nothing. When such an edit is accepted, and which shares the site keeps, are only tested. | plan |
| Regrouping loses no block | A move loses and repeats no block, and each keeps its name, layout and sites. | area, plan |
| Duplicating changes no earlier block | Any area but the town can be duplicated, and a refusal changes nothing. The standards stay, and every earlier block keeps its layout, sites and shares. The new blocks are separate from their originals, so the rule for an edit to one block holds between them. | plan, area |
| A duplicate credits nothing twice | The town gains no share, and no existing facility that counts toward a standard. One that counts toward none is copied, and both are credited if they're later given a standard. | plan |
| A duplicate is laid out like its original | Only the copying step is proved. It gives the same parts in the same order, with their names and layouts. It keeps the reserved sites, and the facilities that count toward no standard. That Duplicate puts this copy in the plan, with each site in the right block, is only tested. | area, block |
| No two areas have one label | The labels that tell namesakes apart, such as "E1 (Tagore Nagar)", all differ, even once each run of spaces is made one. The step that makes them one, the labels' wording, and where they're shown, are only tested. The outline, the map and Land use show plain names, which can repeat. | area |
| Find land only adds reserved sites | The plan that it proposes is the old one, with one reserved site for each that it lists, and at most 500. No area, layout, standard, earlier site or share is changed. That it finds any, and where it puts them, is only tested. | siting, reservations |
| Existing facilities stay | Changing a standard leaves every existing facility in its block, with its name, standard, capacity and land. Releasing spare sites leaves every existing facility, and every site that has a share, just as it was. Removing a standard is only tested. | plan, releasing, reservations |

Several of those rules leave out the same two things, which are only tested:

- That a move, or a change to a standard, keeps the shares that it should.
- That a move or Duplicate puts the area in the right place under the right name, and leaves the rest
  of the outline as it was.

The compiler also checks that every yes-or-no question goes through `workspace.confirm`. That this
withdraws it when the plan changes, and that a question that's declined or withdrawn changes nothing,
is only tested. It checks too that Unicode's key for names is only reached through rules/names, which
evens out their spaces. That wouldn't catch two names that are compared with a plain `==`.

### Checked as the page runs

- A file, or the plan in the browser's storage, is refused unless it keeps all of "No edit breaks a
  plan". That these checks let no broken plan through is proved.
- Find land panics, and so proposes nothing, if it picks a block that has no room or withdraws a
  site that it never proposed. No test has seen it do so.
- Duplicate panics, and so changes nothing, if it can't put the new area beside its original. No test
  has seen that either.

### Only tested

Tests check each of these, and no proof does.

- The other edits do what was asked, and are accepted when they're fair. Those are adding, renaming,
  moving and removing areas, editing a facility, Mark as built, changing or removing a standard, and
  pasting rows. random_edits.tests compares every kind of edit with a separate model, and reads each
  plan back. That includes which shares an edit keeps and ends, when it's refused for want of
  capacity, which sites a changed standard releases, and a duplicate's name, place and contents.
- A short area is offered the right sites, with the right figures and in the right order, and taking
  an offer leaves the site's own area met. sharing.tests compares them with a model.
- Find land adds sites in the areas that were short of them, and no more than were short. None of them
  can be dropped or has a cheaper place. It leaves a shortfall only where no block has room, even after
  one move or swap, unless it stopped at 500. random_proposals.tests tries every such move and swap on
  the slow model in shortfall_model.tests. It does so for each area of randomly drawn towns, with shares
  and without, and for randomly edited plans.
- Releasing an area's spare sites takes none from elsewhere, leaves no area shorter, and takes the one
  that gives back the most homes first. releasing.tests tries every reserved site at each step, on that
  same model.
- The page asks about the right pasted rows and the right facilities. Each is compared with a model, in
  random_edits.tests and double_entry.tests.
- The rest of the schedule is right, on the screen and as CSV. That covers its headings, indents and
  blanks, which cells are shown as hectares, the areas' names under Still to find, each site's status,
  block, areas served and capacity, and all of Shared places. schedule.tests compares every cell with
  the slow model, for each area of drawn and edited towns.
- Each pasted line adds or updates its own block, or else nothing is pasted, and a name arrives as it
  was written. pasted_blocks.tests draws sheets with quotation marks anywhere. paste_form.tests draws
  headings, and reads back the question about them.
- The spaces in a name change nothing that's matched, asked or refused. names.tests runs each rule that
  compares names with plain spaces and with others.
- A site's menu never passes to another site. sites.tests tries each of a block's sites as each other
  comes and goes, by Undo, Redo and another tab, and the focus after each of its forms.
- Figures and JSON read back as they were written, and the map is laid out by land.
- The plan isn't kept in storage that a crash can lose. Recovery from a real crash was only tried by
  hand, by killing Chromium.
- The page gives these rules the right area, plan and shares, and shows their answers. All else that
  it shows and does is only tested too. Page tests read its figures back against answers that were
  worked out by hand, take a town of 300 blocks through to its schedule, find land for one that has
  100 shares, and duplicate a sector of 300 blocks. They also check that one Undo takes a duplicate
  away, and leaves the plan as it was.

## Stet's parts

The page uses the look, tree_view, data_table, panes, undo, uploads, icons, dialog, menus, tabs,
toasts, tooltips and shortcuts. It leaves these:

- sortable orders lists, and a block on the map is dropped on a region. tree_view orders the outline.
- zoomable pans by dragging, which on the map regroups. The map redraws for one sector instead.
- combobox picks by typing. The choices here are short, or fit a plain select, which can do that too.
