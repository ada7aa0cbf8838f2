part of schedule

proof fn the_blocks_come_to_the_first_line(lines: [Line], area: Area) {
  require lines.size == areas_in(area).size
  require every index, inner in areas_in(area) { is_land_line(lines[index], inner) }
  claim every column in 2..=8 { column_sum(lines, column) == figure(lines[0], column) }

  prove every column in 2..=8 { column_sum(lines, column) == land_use_figure(area, column) } by {
    the_outline_has_each_block_once(area, column)
    sums_agree(
      lines,
      line => if line.is_total { 0 } else { figure(line, column) },
      areas_in(area),
      inner => own_figure(inner, column),
    )
  }
}

spec fn own_figure(area: Area, column: Int) -> Int {
  if area.block is none { 0 } else { land_use_figure(area, column) }
}

proof fn the_outline_has_each_block_once(area: Area, column: Int) {
  require 2 <= column <= 8
  claim areas_in(area).sum(inner => own_figure(inner, column)) == land_use_figure(area, column)

  prove every part in area.parts {
    areas_in(part).sum(inner => own_figure(inner, column)) == land_use_figure(part, column)
  } by {
    the_outline_has_each_block_once(part, column)
  }

  sum_of_pieces(area.parts, part => areas_in(part), inner => own_figure(inner, column))
  if area.block is none {
    prove land_use_figure(area, column)
        == area.parts.sum(part => land_use_figure(part, column)) by {
      cases column
    }
  }
}
