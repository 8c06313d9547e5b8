// What must never happen to someone who relies on the installer's figures.
part of findings

spec fn warns(row: Row, office: Office) -> Bool {
  findings_for(row, office.tolerance_percent)
    .any(line => line.starts_with("HIDES A FAILURE: {row.label}: "))
}

// A group that passes only on the installer's figures never goes without a warning.
pub proof fn passing_only_on_paper_is_flagged(group: Group, office: Office, sheet: GroupSheet) {
  require sheet.is_for(group, office), passes_only_on_paper(group, office)

  // Memory doesn't run out.
  require every row in rows_of(sheet) { findings_for(row, office.tolerance_percent) returns _ }

  claim rows_of(sheet).any(row => warns(row, office))

  worksheet.some_figure_hides_the_failure(group, office, sheet)
  at = sheet.chains.find_where(chain => chain.hides_a_failure()) else sheet.chains.size
  prove row_blocks(sheet)[at].any(row => is_hiding(row.flag) and row.check().submitted is not none)
}

spec fn warns_of_its_size(row: Row, office: Office) -> Bool {
  warns(row, office)
    or findings_for(row, office.tolerance_percent)
      .any(line => line.starts_with("NEEDS A LARGER SIZE: {row.label}: "))
}

// An installer who goes by their own figure never fits too small a fuse without a warning.
pub proof fn too_small_a_fuse_is_flagged(
  group: Group,
  office: Office,
  sheet: GroupSheet,
  at: Size,
  size: Number,
) {
  require sheet.is_for(group, office), at < group.chains.size
  require worksheet.could_fit_too_small_a_fuse(group.chains[at], office, size)
  require group.chains[at].submitted.fuse_needed_amps is some(figure) and figure <= size

  // Memory doesn't run out.
  require every row in rows_of(sheet) { findings_for(row, office.tolerance_percent) returns _ }

  claim warns_of_its_size(row_blocks(sheet)[at][2], office)

  worksheet.a_figure_for_too_small_a_fuse_misleads(group, office, sheet, at, size)
  a_misleading_row_warns(office, sheet, at, 2)
}

// Nor too small a breaker, whether they go by their figure for its need or for the current.
pub proof fn too_small_a_breaker_is_flagged(
  group: Group,
  office: Office,
  sheet: GroupSheet,
  size: Number,
) {
  require sheet.is_for(group, office), worksheet.could_fit_too_small_a_breaker(group, office, size)

  // Memory doesn't run out.
  require every row in rows_of(sheet) { findings_for(row, office.tolerance_percent) returns _ }

  spec rows = row_blocks(sheet)[sheet.chains.size]
  claim if group.submitted.breaker_needed_amps is some(figure) and figure <= size {
    warns_of_its_size(rows[1], office)
  }

  claim if group.submitted.amps is some(figure)
      and product_of(figure, office.safety_factors.equipment) <= value_of(size) {
    warns_of_its_size(rows[0], office)
  }

  if group.submitted.amps is some(figure) {
    worksheet.a_figure_for_too_small_a_breaker_misleads(
      group,
      office,
      sheet,
      size,
      product_of(figure, sheet.equipment_factor),
    )
  }

  if group.submitted.breaker_needed_amps is some(figure) {
    worksheet.a_figure_for_too_small_a_breaker_misleads(
      group,
      office,
      sheet,
      size,
      value_of(figure),
    )
  }

  a_misleading_row_warns(office, sheet, sheet.chains.size, 0)
  a_misleading_row_warns(office, sheet, sheet.chains.size, 1)
}

proof fn a_misleading_row_warns(office: Office, sheet: GroupSheet, block: Size, at: Size) {
  require block < row_blocks(sheet).size, at < row_blocks(sheet)[block].size
  require every row in rows_of(sheet) { findings_for(row, office.tolerance_percent) returns _ }

  spec row = row_blocks(sheet)[block][at]
  claim if row.check().submitted is not none and (is_hiding(row.flag) or is_undersizing(row.flag)) {
    warns_of_its_size(row, office)
  }
}

// A figure that's outside the tolerance gets the same line as with none. So does one that does more
// than look safer, however close it is.
pub proof fn a_tolerance_only_drops_a_close_figures_note(row: Row, tolerance: Tolerance) {
  require not row.figure.is_close_enough(tolerance) or row.flag != :too_favorable

  claim findings_for(row, tolerance) == findings_for(row, none)
}
