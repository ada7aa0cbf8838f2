# Neighborhoods and Their Amenities

A web page for outlining a town plan. It rolls up residents from housing blocks through
neighborhoods and sectors, credits the facilities that exist, and works out which schools, parks and
clinics each level still has to find land for. It has no server, and keeps the plan in the browser.

It's written in Stet. **Stet's pages are experimental,** and this one has only been tried in Chromium.

    stet run --watch    # serves it at http://127.0.0.1:8080, with Node 22.15 or later
    stet prove          # proves the claims
    stet test           # runs the tests, which need Chromium
    stet release        # writes the site to site/dist

## Using it

The first visit shows a made-up town. Its standards are only examples.

1. Under **Standards,** enter how many people each amenity serves, at which level, and its land.
2. Under **Plan,** add sectors, neighborhoods, blocks and existing facilities. The town's ⋯ menu
   takes many blocks at once from a spreadsheet.
3. Regroup by dragging on the map or in the outline, or with **Move to** in an area's menu. On the
   map, a drag says what it would change before you let go.
4. Open an amenity to see where it's short, and reserve a site in the block that you choose. Or let
   **Find land** propose all of an area's sites, and show what they'd cost in homes.
5. Print or download any area's **Land schedule.** **Save a copy** writes the plan to a file.

Every change can be undone until the page is left, or another tab changes the plan.

## What the brief left open

A directorate may do some of these differently, so check them first.

- A facility serves the one area around it at its standard's level, and moves with its block. It
  can't be shared with the area next door. Its capacity is a population, and not seats or beds.
- Each such area rounds its shortfall up to whole sites, so one resident too many needs a site.
- All land is in blocks, and every block is in a neighborhood. Enter open land or a main road as a
  block with no housing. A site has to fit inside one block.
- A site takes unassigned land first, and then planned housing. It never takes roads, or the homes of
  a block that's marked as built.
- Homes are rounded down, and residents up, block by block. Land is exact to the square meter.
- "Land to find" is for today's residents. Less may do once sites have displaced homes.
- Reserved sites follow their standard when it's changed, and are released if they no longer fit.
- Find land only adds reserved sites, up to 500 at a time, each in the area that it serves. It never
  moves or releases a site that was there before.
- No site that it proposes has a *cheaper place.* That's another block in the area that the site
  serves, with room for it, where moving that one site gives the town more homes, and gives no area
  more sites to find under any standard. It doesn't try swapping sites, so this isn't always the best
  plan overall, and sites may gather in one block.
- It can keep a site that looks spare, or leave one on housing beside free land, if the homes that
  would come back would leave some area shorter.
- Between blocks that cost the same, a site goes to the one with the fewest of its kind, then the
  fewest sites, and then the first in the outline.
- The map is a sketch that's sized by land. Nothing here knows about distance or which blocks touch.

## The rules, and how they're checked

The rules are in site/src/rules, which has no vars or views. These are **proved,** for every plan
whose sums don't overflow:

| Rule | What's proved | Where |
|-|-|-|
| Land adds up | Every area's housing, roads, amenities and unassigned land come exactly to its size, and none is negative. Each is the total of its blocks', as are its homes and residents. | land, block, area |
| No capacity is credited twice | Under a standard, what's credited and what's spare come exactly to the capacity of the area's sites that count toward it. All the standards together draw on no more than the area's sites hold. | provision, credit_once |
| None is credited outside its area | An area's credit and shortfall are the totals of those of its parts at the standard's level. Each of those is settled from just its own residents and sites. | provision |
| A surplus hides no shortage | If a neighborhood, or any area at a standard's level, is short, every area above it shows at least as many people unserved, and at least one site to find. | provision |
| An area's room to grow is exact | For an area at a standard's level, it's the most residents that the area can gain without another site to find. How Find land uses that figure to judge a move is only tested. | provision |
| Sites reduce the room for homes | A new site takes from housing just what the unassigned land can't give, and never adds residents. A built block keeps all of its housing. | block |
| Regrouping loses nothing | A move that's accepted loses, repeats and alters no block. No area can be at the wrong level. | area |

These are **only tested:**

- The order of the four levels, turning a block's housing into homes and residents, and adding up
  shortfalls across standards.
- That a plan's edits do what was asked, and that a fair move is accepted. Random edits are compared
  with a separate, slow model in model.tests.
- Finding land: that it only adds reserved sites, in the areas that were short of them and no more
  than were short; that none of them can be dropped or has a cheaper place; and that it leaves a
  shortfall only where no block has room, unless it stopped at 500. The model tries every such move,
  in the proposal for each area of randomly drawn towns.
- Reading figures, pasted rows and files, and laying out the map and the schedule.
- All that the page shows and does. Page tests read its figures back against answers that were worked
  out by hand, and take a town of 300 blocks through to its schedule.

## Stet's parts

The page uses the look, tree_view, data_table, panes, undo, uploads, icons, dialog, menus, tabs,
toasts, tooltips and shortcuts. It leaves these:

- sortable orders lists, and a block on the map is dropped on a region. tree_view orders the outline.
- zoomable pans by dragging, which on the map regroups. The map redraws for one sector instead.
- combobox picks by typing. The choices here are short, or fit a plain select, which can do that too.
