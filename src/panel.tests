import ./samples { typical_factors, typical_panel, typical_site }

test "the worst case matches a calculation by hand" {
  worst_case =
    typical_panel.worst_case(typical_site, typical_factors) else panic("it's a real panel")
  expect worst_case.highest_volts.text() == "54.44505"  // 49.5 × 1.0999
  expect worst_case.lowest_volts.text() == "34.9994"    // 41.2 × 0.8495
  expect worst_case.amps.text() == "14.556375"          // 11.4 × 1.0215 × 1.25
  expect worst_case.equipment_amps.text() == "18.19546875"
}

test "a site that's never below 25 °C lowers the voltage" {
  site = Site { ..typical_site, lowest_c: 35 }
  expect typical_panel.worst_case(site, typical_factors)?.highest_volts == Exact.of(48.1635)
}

test "no digit is lost from a rating with both factors" {
  tiny: Number = 0.000000001
  expect corrected(tiny, tiny, 25.000000001, tiny, tiny).text()
    == "0.{"0".repeat(26)}1{"0".repeat(19)}1"
}

test "a coefficient that wipes out a rating gives no worst case" {
  panel = Panel { ..typical_panel, vmp_percent_per_c: -35 }
  expect panel.worst_case(typical_site, typical_factors) is none
}

test "the two voltages may meet at an extreme, but not cross" {
  site = Site { lowest_c: -25, highest_c: 25, panel_heating_c: 0 }
  panel = Panel {
    ..typical_panel,
    voc_volts: 50,
    voc_percent_per_c: 0,
    vmp_volts: 40,
    vmp_percent_per_c: -0.5,
  }

  expect panel.worst_case(site, typical_factors) is not none
  expect panel.worst_case(Site { ..site, lowest_c: -25.000000001 }, typical_factors) is none
}
