// The lemmas behind the schedule's claims. The rules themselves are in schedule.stet.
part of schedule

proof fn the_sites_take_the_amenity_land(area: Area) {
  claim all_sites(area).sum(site => site.land)
    == total(area, block => block.sites.sum(site => site.land))

  prove every part in area.parts {
    all_sites(part).sum(site => site.land)
      == total(part, block => block.sites.sum(site => site.land))
  } by {
    the_sites_take_the_amenity_land(part)
  }

  sum_of_pieces(area.parts, part => all_sites(part), site => site.land)
}

proof fn the_blocks_come_to_the_first_line(lines: [Line], area: Area) {
  require lines.size == areas_in(area).size
  require every index, inner in areas_in(area) { is_land_line(lines[index], inner) }
  claim every column in 2..=8 { column_sum(lines, column) == figure(lines[0], column) }

  prove every column in 2..=8 { column_sum(lines, column) == land_use_figure(area, column) } by {
    the_outline_has_each_block_once(area, column)
  }
}

spec fn own_figure(area: Area, column: Int) -> Int {
  if area.block is none { 0 } else { land_use_figure(area, column) }
}

proof fn the_outline_has_each_block_once(area: Area, column: Int) {
  require 2 <= column <= 8
  claim areas_in(area).sum(inner => own_figure(inner, column)) == land_use_figure(area, column)

  prove every part in area.parts {
    areas_in(part).sum(inner => own_figure(inner, column)) == land_use_figure(part, column)
  } by {
    the_outline_has_each_block_once(part, column)
  }

  sum_of_pieces(area.parts, part => areas_in(part), inner => own_figure(inner, column))
  if area.block is none {
    prove land_use_figure(area, column)
        == area.parts.sum(part => land_use_figure(part, column)) by {
      cases column
    }
  }
}

proof fn the_standards_share_out_the_sites(
  lines: [Line],
  sites: [Site],
  area: Area,
  plan: Plan,
  transfers: [Transfer],
) {
  require lines.size == plan.standards.size
  require every index, standard in plan.standards {
    not lines[index].is_total
      and is_amenity_line(
        lines[index],
        sites.filter(site => site.standard == standard.id),
        area,
        [standard],
        transfers,
      )
  }

  spec others =
    sites.filter(site => not plan.standards.any(standard => standard.id == site.standard))
  claim column_sum(lines, 1) + land_held(others, :existing) == land_held(sites, :existing)
  claim column_sum(lines, 2) + land_held(others, :reserved) == land_held(sites, :reserved)
  claim column_sum(lines, 3) + others.sum(site => site.land) == sites.sum(site => site.land)
  claim column_sum(lines, 4)
    == plan.standards.sum(standard => sites_lacking(area, standard, transfers))
  claim column_sum(lines, 5)
    == plan.standards.sum(standard => sites_lacking(area, standard, transfers) * standard.land)

  a_column_of_sites(lines, 1, sites, plan, site => if site.status == :existing {
    site.land
  } else {
    0
  })

  a_column_of_sites(lines, 2, sites, plan, site => if site.status == :reserved {
    site.land
  } else {
    0
  })

  a_column_of_sites(lines, 3, sites, plan, site => site.land)
  a_column_of(lines, 4, plan.standards, standard => sites_lacking(area, standard, transfers))
  a_column_of(
    lines,
    5,
    plan.standards,
    standard => sites_lacking(area, standard, transfers) * standard.land,
  )
}

proof fn a_column_of<T: Exact>(lines: [Line], column: Int, items: [T], amount: fn(T) -> Int) {
  require lines.size == items.size
  require every index, item in items {
    not lines[index].is_total and figure(lines[index], column) == amount(item)
  }

  claim column_sum(lines, column) == items.sum(amount)
}

proof fn a_column_of_sites(
  lines: [Line],
  column: Int,
  sites: [Site],
  plan: Plan,
  amount: fn(Site) -> Int,
) {
  require lines.size == plan.standards.size
  require every index, standard in plan.standards {
    not lines[index].is_total
      and figure(lines[index], column)
        == sites.filter(site => site.standard == standard.id).sum(amount)
  }

  spec others =
    sites.filter(site => not plan.standards.any(standard => standard.id == site.standard))
  claim column_sum(lines, column) + others.sum(amount) == sites.sum(amount)

  standards = plan.standards

  // The column adds up standard by standard.
  a_column_of(
    lines,
    column,
    standards,
    standard => sites.filter(site => site.standard == standard.id).sum(amount),
  )

  // The ids are distinct, so no site is on two lines.
  prove every site in sites {
    standards.sum(standard => if site.standard == standard.id { amount(site) } else { 0 })
      == if standards.any(standard => standard.id == site.standard) { amount(site) } else { 0 }
  }

  sum_by_rows_or_columns(
    standards,
    sites,
    (standard, site) => if site.standard == standard.id { amount(site) } else { 0 },
    standard => sites.filter(site => site.standard == standard.id).sum(amount),
    site => if standards.any(standard => standard.id == site.standard) { amount(site) } else { 0 },
  )
}

proof fn the_shortfalls_come_to_the_headline(
  lines: [Line],
  area: Area,
  standards: [Standard],
  transfers: [Transfer],
) {
  spec listed = areas_in(area).flat_map(inner => unmet(inner, standards, transfers))

  require lines.size == listed.size
  require every index, short in listed {
    is_shortfall_line(lines[index], short.0, short.1, transfers)
  }

  claim column_sum(lines, 4) == standards.sum(standard => sites_lacking(area, standard, transfers))
  claim column_sum(lines, 5)
    == standards.sum(standard => sites_lacking(area, standard, transfers) * standard.land)

  a_shortfall_column(lines, 4, area, standards, transfers)
  a_shortfall_column(lines, 5, area, standards, transfers)
}

// Column 4 has sites, and column 5 has their land.
spec fn lacking(area: Area, standard: Standard, column: Int, transfers: [Transfer]) -> Int {
  if column == 4 {
    sites_lacking(area, standard, transfers)
  } else {
    sites_lacking(area, standard, transfers) * standard.land
  }
}

spec fn own_lacking(area: Area, standard: Standard, column: Int, transfers: [Transfer]) -> Int {
  if area.level == standard.level { lacking(area, standard, column, transfers) } else { 0 }
}

proof fn a_shortfall_column(
  lines: [Line],
  column: Int,
  area: Area,
  standards: [Standard],
  transfers: [Transfer],
) {
  spec listed = areas_in(area).flat_map(inner => unmet(inner, standards, transfers))

  require lines.size == listed.size and 4 <= column <= 5
  require every index, short in listed {
    is_shortfall_line(lines[index], short.0, short.1, transfers)
  }

  claim column_sum(lines, column)
    == standards.sum(standard => lacking(area, standard, column, transfers))

  a_column_of(lines, column, listed, short => lacking(short.0, short.1, column, transfers))
  sum_of_pieces(
    areas_in(area),
    inner => unmet(inner, standards, transfers),
    short => lacking(short.0, short.1, column, transfers),
  )

  prove every standard in standards {
    areas_in(area).sum(inner => own_lacking(inner, standard, column, transfers))
      == lacking(area, standard, column, transfers)
  } by {
    the_outline_has_each_catchment_once(area, standard, column, transfers)
  }

  sum_by_rows_or_columns(
    areas_in(area),
    standards,
    (inner, standard) => own_lacking(inner, standard, column, transfers),
    inner => unmet(inner, standards, transfers)
      .sum(short => lacking(short.0, short.1, column, transfers)),
    standard => lacking(area, standard, column, transfers),
  )
}

proof fn the_outline_has_each_catchment_once(
  area: Area,
  standard: Standard,
  column: Int,
  transfers: [Transfer],
) {
  claim areas_in(area).sum(inner => own_lacking(inner, standard, column, transfers))
    == lacking(area, standard, column, transfers)

  prove every part in area.parts {
    areas_in(part).sum(inner => own_lacking(inner, standard, column, transfers))
      == lacking(part, standard, column, transfers)
  } by {
    the_outline_has_each_catchment_once(part, standard, column, transfers)
  }

  sum_of_pieces(
    area.parts,
    part => areas_in(part),
    inner => own_lacking(inner, standard, column, transfers),
  )
  sum_scaled(
    area.parts,
    standard.land,
    part => sites_lacking(part, standard, transfers),
    part => sites_lacking(part, standard, transfers) * standard.land,
  )
  prove lacking(area, standard, column, transfers)
      == own_lacking(area, standard, column, transfers)
        + area.parts.sum(part => lacking(part, standard, column, transfers)) by {
    cases column == 4
  }
}
