// Values that several modules' tests start from.
import ./panel { Panel, SafetyFactors, Site }

pub const typical_panel = Panel {
  voc_volts: 49.5,
  vmp_volts: 41.2,
  isc_amps: 11.4,
  max_fuse_amps: 20,
  voc_percent_per_c: -0.27,
  vmp_percent_per_c: -0.35,
  isc_percent_per_c: 0.05,
}

pub const typical_site = Site { lowest_c: -12, highest_c: 38, panel_heating_c: 30 }
pub const typical_factors = SafetyFactors { current: 1.25, equipment: 1.25 }
