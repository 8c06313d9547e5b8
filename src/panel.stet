// One panel's ratings, and what they become at the site's temperature extremes.
import big
import json { Json }
import ./exact { Exact, NotNegative, Number, Positive, has_spare_places }

// A dropped minus sign would make a cold panel's voltage look lower than it is, and so would a
// fraction in place of a percentage. A coefficient of 0 means no correction.
pub type VoltageCoefficient = Number
  where it <= 0, "can't be positive: is its minus sign missing?",
    it <= -0.05 or it == 0, "must be in percent per °C (-0.05 or below, or 0): is it a fraction?"

pub type CurrentCoefficient = NotNegative
  where it >= 0.002 or it == 0,
    "must be in percent per °C (0.002 or above, or 0): is it a fraction?"

pub type Celsius = Number where it >= -273.15, "is below absolute zero"
pub type HighestCelsius = Celsius where it <= 60, "must be in °C (60 or below): is it in °F?"
pub type SafetyFactor = Number where it >= 1, "must be at least 1"

// A datasheet's ratings, which are for a panel at 25 °C.
pub data Panel is Json {
  voc_volts: Positive,
  vmp_volts: Positive,
  isc_amps: Positive,
  max_fuse_amps: Positive,
  voc_percent_per_c: VoltageCoefficient,
  vmp_percent_per_c: VoltageCoefficient,
  isc_percent_per_c: CurrentCoefficient,
} where vmp_volts <= voc_volts, "vmp_volts is above voc_volts"

// The air's extremes, and how much hotter than the air a panel gets in the sun.
pub data Site is Json { lowest_c: Celsius, highest_c: HighestCelsius, panel_heating_c: NotNegative }
  where lowest_c <= highest_c, "lowest_c is above highest_c",
    highest_c.units <= Int.max_value() - panel_heating_c.units, "the panels are too hot to add up"

// `current` multiplies the current that's compared with the office's limit, and `equipment`
// multiplies that again to size fuses and breakers. A drop's current has neither factor.
pub data SafetyFactors is Json { current: SafetyFactor, equipment: SafetyFactor }

// One panel's true values, each at the temperature where it's worst.
pub type WorstCase {
  pub readonly panel: Panel,
  pub readonly highest_volts: Exact,
  pub readonly lowest_volts: Exact,
  pub readonly bare_amps: Exact,  // without either safety factor
  pub readonly amps: Exact,
  pub readonly equipment_amps: Exact,
}
  claim @highest_volts.value() > 0 and @lowest_volts.value() > 0
  claim @bare_amps.value() > 0 and @amps.value() > 0 and @equipment_amps.value() > 0
  claim has_spare_places(@lowest_volts.value()) and has_spare_places(@bare_amps.value())

const rated_c: Number = 25
const one: Number = 1

// A corrected rating has 29 decimal places, and its two factors add 9 each. Multiplying by this
// adds the three that make an Exact's 50.
const three_places = 1000

pub fn Site.hottest_panel_c(self) -> Number {
  claim result.units == @highest_c.units + @panel_heating_c.units

  @highest_c + @panel_heating_c
}

// A panel at this site can be at this temperature.
pub spec fn Site.reaches(self, celsius: Number) -> Bool {
  @lowest_c <= celsius <= @hottest_panel_c()
}

// rating × (100 + percent_per_c × (celsius - 25)) %, with 29 decimal places.
pub spec fn rating_at(rating: Number, percent_per_c: Number, celsius: Number) -> Int {
  rating.units
    * (100 * 1_000_000_000 * 1_000_000_000 + percent_per_c.units * (celsius.units - 25_000_000_000))
}

// These three are in the units of an Exact.
pub spec fn Panel.open_volts_at(self, celsius: Number) -> Int {
  rating_at(@voc_volts, @voc_percent_per_c, celsius) * 1_000_000_000 * 1_000_000_000 * three_places
}

pub spec fn Panel.working_volts_at(self, celsius: Number) -> Int {
  rating_at(@vmp_volts, @vmp_percent_per_c, celsius) * 1_000_000_000 * 1_000_000_000 * three_places
}

pub spec fn Panel.amps_at(self, celsius: Number, first: Number, second: Number) -> Int {
  rating_at(@isc_amps, @isc_percent_per_c, celsius) * first.units * second.units * three_places
}

// No real panel works above its open-circuit voltage, or has a rating of 0 or below.
pub spec fn Panel.is_possible_when(self, celsius: Number) -> Bool {
  0 < @working_volts_at(celsius) <= @open_volts_at(celsius) and @amps_at(celsius, 1, 1) > 0
}

pub spec fn Panel.is_possible_at(self, site: Site) -> Bool {
  @is_possible_when(site.lowest_c) and @is_possible_when(site.hottest_panel_c())
}

// This is the panel's worst case at this site, with these factors.
pub spec fn WorstCase.is_for(self, site: Site, factors: SafetyFactors) -> Bool {
  hottest = site.hottest_panel_c()
  @panel.is_possible_at(site)
    and @highest_volts.value() == @panel.open_volts_at(site.lowest_c)
    and @lowest_volts.value() == @panel.working_volts_at(hottest)
    and @bare_amps.value() == @panel.amps_at(hottest, 1, 1)
    and @amps.value() == @panel.amps_at(hottest, factors.current, 1)
    and @equipment_amps.value() == @panel.amps_at(hottest, factors.current, factors.equipment)
}

// Corrects a rating for temperature, and multiplies it by two factors.
fn corrected(
  rating: Number,
  percent_per_c: Number,
  celsius: Number,
  first: Number = one,
  second: Number = one,
) -> Exact {
  claim result.value()
    == rating_at(rating, percent_per_c, celsius) * first.units * second.units * three_places

  degrees = big.Integer.from_int(celsius.units).sub_int(rated_c.units)
  hundred = big.Integer.from_int(100).mul_int(one.units * one.units)
  percent = hundred.add(degrees.mul_int(percent_per_c.units))
  product = percent.mul_int(rating.units).mul_int(first.units).mul_int(second.units)
  Exact { units: product.mul_int(three_places) }
}

fn Panel.has_real_ratings(self, celsius: Number) -> Bool {
  claim result == @is_possible_when(celsius)

  working_volts = corrected(@vmp_volts, @vmp_percent_per_c, celsius)
  working_volts.is_positive()
    and working_volts.is_at_most(corrected(@voc_volts, @voc_percent_per_c, celsius))
    and corrected(@isc_amps, @isc_percent_per_c, celsius).is_positive()
}

// Returns none if the ratings are impossible at either extreme, which takes a mistyped coefficient
// or temperature. The two voltages might then not be the panel's highest and lowest.
pub fn Panel.worst_case(self, site: Site, factors: SafetyFactors) -> WorstCase? {
  claim (result is not none) == @is_possible_at(site)
  claim if result is some(worst_case) {
    worst_case.panel == self and worst_case.is_for(site, factors)
  }

  hot = site.hottest_panel_c()
  if not (@has_real_ratings(site.lowest_c) and @has_real_ratings(hot)) { return none }
  highest_volts = corrected(@voc_volts, @voc_percent_per_c, site.lowest_c)
  lowest_volts = corrected(@vmp_volts, @vmp_percent_per_c, hot)
  bare_amps = corrected(@isc_amps, @isc_percent_per_c, hot)
  amps = corrected(@isc_amps, @isc_percent_per_c, hot, factors.current)
  equipment_amps = corrected(@isc_amps, @isc_percent_per_c, hot, factors.current, factors.equipment)
  WorstCase { panel: self, highest_volts, lowest_volts, bare_amps, amps, equipment_amps }
}

// No weather between the extremes is worse than the worst case says.
pub proof fn voltages_are_the_worst_case(
  worst_case: WorstCase,
  site: Site,
  factors: SafetyFactors,
  celsius: Number,
) {
  require worst_case.is_for(site, factors), site.reaches(celsius)

  claim worst_case.panel.open_volts_at(celsius) <= worst_case.highest_volts.value()
  claim worst_case.panel.working_volts_at(celsius) >= worst_case.lowest_volts.value()
  claim worst_case.panel.working_volts_at(celsius) <= worst_case.panel.open_volts_at(celsius)

  panel = worst_case.panel
  voltages_never_cross(panel, site, celsius)

  // A voltage falls as a panel warms, so it's highest when coldest.
  rating_follows_its_coefficient(panel.voc_volts, panel.voc_percent_per_c, site.lowest_c, celsius)

  // And it's lowest when hottest.
  rating_follows_its_coefficient(
    panel.vmp_volts,
    panel.vmp_percent_per_c,
    celsius,
    site.hottest_panel_c(),
  )
}

// The same for current, and a safety factor never makes a current smaller.
pub proof fn currents_are_the_worst_case(
  worst_case: WorstCase,
  site: Site,
  factors: SafetyFactors,
  celsius: Number,
) {
  require worst_case.is_for(site, factors), celsius <= site.hottest_panel_c()

  claim worst_case.panel.amps_at(celsius, 1, 1)
    <= worst_case.amps.value()
    <= worst_case.equipment_amps.value()
  claim worst_case.panel.amps_at(celsius, factors.current, factors.equipment)
    <= worst_case.equipment_amps.value()

  panel = worst_case.panel
  rating_follows_its_coefficient(
    panel.isc_amps,
    panel.isc_percent_per_c,
    celsius,
    site.hottest_panel_c(),
  )
}

// The gap between the two voltages is a straight line, so it's smallest at one of the extremes.
proof fn voltages_never_cross(panel: Panel, site: Site, celsius: Number) {
  require panel.is_possible_at(site), site.reaches(celsius)

  claim panel.working_volts_at(celsius) <= panel.open_volts_at(celsius)

  slope = panel.voc_volts.units * panel.voc_percent_per_c.units
    - panel.vmp_volts.units * panel.vmp_percent_per_c.units
  narrowest = if slope >= 0 { site.lowest_c } else { site.hottest_panel_c() }
  prove slope * (celsius.units - narrowest.units) >= 0
}

proof fn rating_follows_its_coefficient(
  rating: Positive,
  percent_per_c: Number,
  cold: Number,
  hot: Number,
) {
  require cold <= hot

  spec rise = rating_at(rating, percent_per_c, hot) - rating_at(rating, percent_per_c, cold)
  claim if percent_per_c >= 0 { rise >= 0 }
  claim if percent_per_c <= 0 { rise <= 0 }
}
