part of schedule

proof fn the_blocks_come_to_the_first_line(lines: [Line], area: Area) {
  require lines.size == areas_in(area).size
  require every index, inner in areas_in(area) { is_land_line(lines[index], inner) }
  claim every column in 2..=8 { column_sum(lines, column) == figure(lines[0], column) }

  prove every column in 2..=8 { column_sum(lines, column) == land_use_figure(area, column) } by {
    the_outline_has_each_block_once(area, column)
    sums_agree(
      lines,
      line => if line.is_total { 0 } else { figure(line, column) },
      areas_in(area),
      inner => own_figure(inner, column),
    )
  }
}

spec fn own_figure(area: Area, column: Int) -> Int {
  if area.block is none { 0 } else { land_use_figure(area, column) }
}

proof fn the_outline_has_each_block_once(area: Area, column: Int) {
  require 2 <= column <= 8
  claim areas_in(area).sum(inner => own_figure(inner, column)) == land_use_figure(area, column)

  prove every part in area.parts {
    areas_in(part).sum(inner => own_figure(inner, column)) == land_use_figure(part, column)
  } by {
    the_outline_has_each_block_once(part, column)
  }

  sum_of_pieces(area.parts, part => areas_in(part), inner => own_figure(inner, column))
  if area.block is none {
    prove land_use_figure(area, column)
        == area.parts.sum(part => land_use_figure(part, column)) by {
      cases column
    }
  }
}

proof fn the_standards_share_out_the_sites(lines: [Line], sites: [Site], area: Area, plan: Plan) {
  require lines.size == plan.standards.size
  require every index, standard in plan.standards {
    not lines[index].is_total
      and is_amenity_line(lines[index], sites.filter(site => site.standard == standard.id), area, [
        standard,
      ])
  }

  spec others =
    sites.filter(site => not plan.standards.any(standard => standard.id == site.standard))
  claim column_sum(lines, 1) + land_held(others, :existing) == land_held(sites, :existing)
  claim column_sum(lines, 2) + land_held(others, :reserved) == land_held(sites, :reserved)
  claim column_sum(lines, 3) + others.sum(site => site.land) == sites.sum(site => site.land)
  claim column_sum(lines, 4) == plan.standards.sum(standard => sites_lacking(area, standard))
  claim column_sum(lines, 5)
    == plan.standards.sum(standard => sites_lacking(area, standard) * standard.land)

  a_column_of_sites(lines, 1, sites, plan, site => if site.status == :existing {
    site.land
  } else {
    0
  })

  a_column_of_sites(lines, 2, sites, plan, site => if site.status == :reserved {
    site.land
  } else {
    0
  })

  a_column_of_sites(lines, 3, sites, plan, site => site.land)
  a_column_of(lines, 4, plan.standards, standard => sites_lacking(area, standard))
  a_column_of(lines, 5, plan.standards, standard => sites_lacking(area, standard) * standard.land)
}

proof fn a_column_of<T: Exact>(lines: [Line], column: Int, items: [T], amount: fn(T) -> Int) {
  require lines.size == items.size
  require every index, item in items {
    not lines[index].is_total and figure(lines[index], column) == amount(item)
  }

  claim column_sum(lines, column) == items.sum(amount)

  sums_agree(lines, line => if line.is_total { 0 } else { figure(line, column) }, items, amount)
}

proof fn a_column_of_sites(
  lines: [Line],
  column: Int,
  sites: [Site],
  plan: Plan,
  amount: fn(Site) -> Int,
) {
  require lines.size == plan.standards.size
  require every index, standard in plan.standards {
    not lines[index].is_total
      and figure(lines[index], column)
        == sites.filter(site => site.standard == standard.id).sum(amount)
  }

  spec others =
    sites.filter(site => not plan.standards.any(standard => standard.id == site.standard))
  claim column_sum(lines, column) + others.sum(amount) == sites.sum(amount)

  standards = plan.standards
  a_column_of(
    lines,
    column,
    standards,
    standard => sites.filter(site => site.standard == standard.id).sum(amount),
  )

  // The ids are distinct, so no site is on two lines.
  prove every site in sites {
    standards.sum(standard => if site.standard == standard.id { amount(site) } else { 0 })
      == if standards.any(standard => standard.id == site.standard) { amount(site) } else { 0 }
  }

  sum_by_rows_or_columns(
    standards,
    sites,
    (standard, site) => if site.standard == standard.id { amount(site) } else { 0 },
    standard => sites.filter(site => site.standard == standard.id).sum(amount),
    site => if standards.any(standard => standard.id == site.standard) { amount(site) } else { 0 },
  )
}
