// Compares the printed worksheet with a plain model of SPEC.md, which shares no code with the
// program. It counts in whole units of 10^-9, and finds lengths and sizes by trying each one.
import ./application
import ./samples { lines_of }

const one = 1_000_000_000
const hundredth = one / 100

type Tenths = Int where 80 <= it <= 600
type Drift = Int where 0 <= it <= 60  // in hundredths of a percent for each degree
type Degrees = Int where 0 <= it <= 45
type Gap = Int where 0 <= it <= 200       // in tenths of a volt
type Factor = Int where 100 <= it <= 160  // in hundredths
type Few = Int where 1 <= it <= 3
type Several = Int where 1 <= it <= 14

data Model {
  vmp: Tenths,
  voc_extra: Gap,
  isc: Tenths,
  voc_drift: Drift,
  vmp_drift: Drift,
  isc_drift: Drift,
  largest_fuse: Nudge,  // from what the stronger model needs
}

data Climate { below_30: Degrees, span: Degrees, heating: Degrees }

// Limits, sizes and submitted figures are put this far from a true value, where rounding matters.
table Nudge    | units: Int {
  far_below    | -2 * one
  below        | -4_000_000
  barely_below | -1
  exactly      | 0
  barely_above | 1
  above        | 4_000_000
  far_above    | 50 * one
}

type Name = a | b

// The installer names one of the supplied sizes, or a size of their own.
type Choice = supplied(u8) | own(Nudge)

// The office supplies a size near each current. The installer may say what's needed, and choose.
data Sizing { supplied: Nudge, needed: Nudge?, choice: Choice? }

table Derating | tenths: Int {
  whole        | 10
  most         | 8
  half         | 5
}

// The installer names one of the supplied wires, and may give its figures. The amps are near the
// true ones, or else near the minimum for a need that's too low.
data NamedWire { index: u8, amps: Nudge?, is_near_lower_minimum: Bool, drop: Nudge? }

// For each wire, the office supplies a size that carries about its need, or about its minimum.
data Wiring {
  meters: Several,
  heat: Derating,
  bundle: Derating,
  is_near_need: Bool,
  supplied: Nudge,
  resistance: Few,
  named: NamedWire?,
}

data Chain {
  first: Name,
  count: Several,
  others: Few?,  // panels of the other model
  copies: Few,
  highest: Nudge?,
  lowest: Nudge?,
  fuse: Sizing,
  wiring: Wiring?,
}

// Generated lists are short when they're nested, so the number of chains or groups is drawn itself.
data Group { drawn: [Chain; 3], chain_count: Few, amps: Nudge?, breaker: Sizing, wiring: Wiring? }

// A limit is put near the value of any one chain or group.
data Limit { near: u8, nudge: Nudge }

data Case {
  climate: Climate,
  a: Model,
  b: Model,
  current_factor: Factor,
  equipment_factor: Factor,
  drawn: [Group; 3],
  group_count: Few,
  highest: Limit,
  lowest: Limit,
  current: Limit,
  drop: Limit,
  tolerance: Limit,
  has_wires: Bool,
  has_tolerance: Bool,
}

fn Climate.cold(self) -> Int { 30 - @below_30 }
fn Climate.hot(self) -> Int { @cold() + @span + @heating }

fn at(tenths: Int, drift: Int, celsius: Int) -> Int {
  tenths * (10_000 + drift * (celsius - 25)) * 10_000
}

fn Model.high(self, climate: Climate) -> Int { at(@vmp + @voc_extra, -@voc_drift, climate.cold()) }
fn Model.low(self, climate: Climate) -> Int { at(@vmp, -@vmp_drift, climate.hot()) }
fn Model.amps(self, climate: Climate) -> Int { at(@isc, @isc_drift, climate.hot()) }

fn Model.voltages_cross(self, climate: Climate) -> Bool {
  for celsius in climate.cold()..=climate.hot() {
    if at(@vmp, -@vmp_drift, celsius) > at(@vmp + @voc_extra, -@voc_drift, celsius) { return true }
  }

  false
}

fn Chain.panels(self) -> List<(Name, Int)> {
  var panels: List<(Name, Int)> = [(@first, @count)]
  if @others is some(count) {
    panels.push((if @first is :a { :b } else { :a }, count))
  }

  panels
}

fn nudged(value: Int, nudge: Nudge?) -> Int? { value + (try nudge).units }
fn Limit.among(self, values: [Int]) -> Int { values[Int(@near) % values.size] + @nudge.units }

fn Sizing.chosen(self, needed: Int, sizes: [Int]) -> Int? {
  match try @choice {
    :supplied(index) => sizes[Int(index) % sizes.size]
    :own(nudge) => needed + nudge.units
  }
}

fn Case.model(self, name: Name) -> Model {
  if name is :a { @a } else { @b }
}

// Moves each number that looks like a wrong unit to the end of its refused range. No whole number
// of hundredths is among the current coefficients that are refused.
fn Case.with_plausible_units(take self) -> Case {
  @climate.span = min(@climate.span, 60 - @climate.cold())
  Case { ..self, a: @a.with_plausible_units(), b: @b.with_plausible_units() }
}

fn Model.with_plausible_units(take self) -> Model {
  if 0 < @voc_drift < 5 { @voc_drift = 5 }
  if 0 < @vmp_drift < 5 { @vmp_drift = 5 }
  self
}

fn Group.chains(self) -> [Chain] { @drawn[..@chain_count] }
fn Case.groups(self) -> [Group] { @drawn[..@group_count] }
fn Case.chains(self) -> List<Chain> { @groups().flat_map(group => group.chains()) }

fn Case.high(self, panels: [(Name, Int)]) -> Int {
  panels.sum(((name, count)) => count * @model(name).high(@climate))
}

fn Case.low(self, panels: [(Name, Int)]) -> Int {
  panels.sum(((name, count)) => count * @model(name).low(@climate))
}

fn Case.panel_amps(self, name: Name) -> Int { @model(name).amps(@climate) * @current_factor / 100 }

fn Case.chain_amps(self, chain: Chain) -> Int {
  if chain.others is none { @panel_amps(chain.first) } else { @stronger_amps() }
}

fn Case.stronger_amps(self) -> Int { max(@panel_amps(:a), @panel_amps(:b)) }

fn Case.group_amps(self, group: Group) -> Int {
  group.chains().sum(chain => chain.copies * @chain_amps(chain))
}

fn Case.needed(self, amps: Int) -> Int { amps * @equipment_factor / 100 }

fn Case.largest_fuse(self, name: Name) -> Int {
  @needed(@stronger_amps()) + @model(name).largest_fuse.units
}

fn Case.max_volts(self) -> Int {
  @highest.among(@chains().map(chain => @high(chain.panels())))
}

fn Case.min_volts(self) -> Int {
  @lowest.among(@chains().map(chain => @low(chain.panels())) + [0]).clamp(0, @max_volts())
}

fn Case.max_amps(self) -> Int { @current.among(@groups().map(group => @group_amps(group))) }

fn Case.fuses(self) -> List<Int> {
  near = @chains().map(chain => @needed(@chain_amps(chain)) + chain.fuse.supplied.units)
  near + [80 * one, 20 * one]
}

fn Case.breakers(self) -> List<Int> {
  @groups().map(group => @needed(@group_amps(group)) + group.breaker.supplied.units) + [60 * one]
}

data Gauge { name: Text, amps: Int, tenths_of_ohms: Int }

// A wire, with its fuse or breaker, its current without factors and its lowest voltage.
data Feed { wiring: Wiring, sizes: Sizes, need: Int, amps: Int, volts: Int }

// The office's wires, and its largest drop in hundredths of a percent.
data Stock { gauges: List<Gauge>, percent: Int }

fn Case.fuses_for(self, chain: Chain) -> Sizes {
  largest = chain.panels().map(((model, _)) => @largest_fuse(model)).min()
  chosen = chain.fuse.chosen(@needed(@chain_amps(chain)), @fuses())
  Sizes { supplied: @fuses(), largest, chosen }
}

fn Case.breakers_for(self, group: Group) -> Sizes {
  chosen = group.breaker.chosen(@needed(@group_amps(group)), @breakers())
  Sizes { supplied: @breakers(), largest: none, chosen }
}

fn Case.bare_amps(self, chain: Chain) -> Int {
  chain.panels().map(((name, _)) => @model(name).amps(@climate)).max() else panic("it has panels")
}

fn Case.chain_feed(self, chain: Chain) -> Feed? {
  if not @has_wires { return none }
  Feed {
    wiring: try chain.wiring,
    sizes: @fuses_for(chain),
    need: @needed(@chain_amps(chain)),
    amps: @bare_amps(chain),
    volts: @low(chain.panels()),
  }
}

fn Case.group_feed(self, group: Group) -> Feed? {
  if not @has_wires { return none }
  Feed {
    wiring: try group.wiring,
    sizes: @breakers_for(group),
    need: @needed(@group_amps(group)),
    amps: group.chains().sum(chain => chain.copies * @bare_amps(chain)),
    volts: try group.chains().map(chain => @low(chain.panels())).min(),
  }
}

fn Feed.minimum(self, need: Int) -> Int {
  max(need, max(@sizes.chosen else need, @sizes.suitable(need).min() else need))
}

// The numbers that are drawn have few enough places for these three to divide exactly.
fn Feed.carried(self, gauge: Gauge) -> Int {
  gauge.amps * @wiring.heat.tenths * @wiring.bundle.tenths / 100
}

fn Feed.drop(self, gauge: Gauge) -> Int {
  2 * @wiring.meters * gauge.tenths_of_ohms * @amps / 10_000
}

fn Feed.max_drop(self, stock: Stock) -> Int { @volts * stock.percent / 10_000 }

fn Feed.supplied_gauge(self, name: Str) -> Gauge {
  carried = (if @wiring.is_near_need { @need } else { @minimum(@need) }) + @wiring.supplied.units
  factors = @wiring.heat.tenths * @wiring.bundle.tenths
  hundreds = if @wiring.supplied.units < 0 { carried / factors } else { carried.ceil_div(factors) }
  Gauge { name, amps: 100 * hundreds, tenths_of_ohms: 23 * @wiring.resistance }
}

fn Case.stock(self) -> Stock {
  feeds = @chains().filter_map(chain => @chain_feed(chain))
    + @groups().filter_map(group => @group_feed(group))
  var gauges: List<Gauge> = [Gauge { name: "spare", amps: 20 * one, tenths_of_ohms: 46 }]
  for index, feed in feeds { gauges.push(feed.supplied_gauge("size {index}")) }
  if feeds.is_empty() { return Stock { gauges, percent: 200 } }
  percents =
    feeds.flat_map(feed => gauges.map(gauge => (feed.drop(gauge) * 10_000).ceil_div(feed.volts)))
  percent = @drop.among(percents.map(hundredths => hundredths * hundredth)) / hundredth
  Stock { gauges, percent: percent.clamp(1, 10_000) }
}

fn Feed.named(self, stock: Stock) -> Gauge? {
  stock.gauges[Int((try @wiring.named).index) % stock.gauges.size]
}

fn Feed.suitable(self, stock: Stock, need: Int) -> List<Gauge> {
  stock.gauges.filter(
    gauge => @carried(gauge) >= @minimum(need) and @drop(gauge) <= @max_drop(stock)
  )
}

// Sorting is stable, so the first entered wins a tie.
fn Feed.gauge(self, stock: Stock, need: Int) -> Gauge {
  ranked = @suitable(stock, need).sorted_by(gauge => (gauge.amps, gauge.tenths_of_ohms))
    + stock.gauges.sorted_by(gauge => (-gauge.amps, gauge.tenths_of_ohms))
  @named(stock) else ranked[0]
}

fn decimal(units: Int) -> Text {
  "{if units < 0 { "-" } else { "" }}{units.abs() / one}.{(units.abs() % one).zero_pad(9)}"
}

fn short(units: Int) -> Text { decimal(units).without_trailing_zeros() }

fn two_places(units: Int) -> Text {
  text = decimal(units.floor_div(hundredth) * hundredth)
  text[..text.size - 7]
}

fn unrounded(units: Int) -> Text {
  if units % hundredth == 0 { two_places(units) } else { short(units) }
}

fn Model.json(self, largest_fuse: Int) -> Text {
  """
    \{"voc_volts": {decimal((@vmp + @voc_extra) * one / 10)}, "vmp_volts": {decimal(@vmp * one / 10)},
    "isc_amps": {decimal(@isc * one / 10)}, "max_fuse_amps": {decimal(largest_fuse)},
    "voc_percent_per_c": {decimal(-@voc_drift * hundredth)},
    "vmp_percent_per_c": {decimal(-@vmp_drift * hundredth)},
    "isc_percent_per_c": {decimal(@isc_drift * hundredth)}}
    """
}

fn Stock.json(self) -> Text {
  sizes = @gauges.map(gauge => {
    ohms = decimal(gauge.tenths_of_ohms * one / 10)
    "\"{gauge.name}\": \{\"amps\": {decimal(gauge.amps)}, \"ohms_per_km\": {ohms}}"
  })

  "\"max_drop_percent\": {decimal(@percent * hundredth)}, \"wire_sizes\": \{{sizes.join(", ")}},"
}

fn Derating.factor(self) -> Text { short(@tenths * one / 10) }

fn Wiring.json(self) -> Text {
  factors = "\"heat_factor\": {@heat.factor()}, \"bundle_factor\": {@bundle.factor()}"
  "\{\"length_m\": {@meters}, {factors}}"
}

fn Case.wire_and_submitted_json(self, wire: Feed?, take figures: List<(Str, Int?)>) -> Text {
  var fields = List<Text>()
  if wire is some(feed) and feed.named(@stock()) is some(gauge) {
    fields.push("\"wire_size\": \"{gauge.name}\"")
    lines = feed.lines("", @stock(), feed.need)
    figures += [("wire_amps", lines[0].submitted), ("drop_volts", lines[1].submitted)]
  }

  for (name, figure) in figures {
    if figure is some(units) { fields.push("\"{name}\": {decimal(units)}") }
  }

  "\"wire\": {wire?.wiring.json() else "null"}, \"submitted\": \{{fields.join(", ")}}"
}

fn Case.chain_json(self, chain: Chain) -> Text {
  panels = chain.panels().map(((name, count)) => "\"{name.name}\": {count}").join(", ")
  submitted = @wire_and_submitted_json(@chain_feed(chain), [
    ("highest_volts", nudged(@high(chain.panels()), chain.highest)),
    ("lowest_volts", nudged(@low(chain.panels()), chain.lowest)),
    ("fuse_needed_amps", nudged(@needed(@chain_amps(chain)), chain.fuse.needed)),
    ("fuse_size", chain.fuse.chosen(@needed(@chain_amps(chain)), @fuses())),
  ])
  "\{\"panels\": \{{panels}}, \"copies\": {chain.copies}, {submitted}}"
}

fn Case.group_json(self, name: Str, group: Group) -> Text {
  chains = group.chains().map(chain => @chain_json(chain)).join(", ")
  submitted = @wire_and_submitted_json(@group_feed(group), [
    ("amps", nudged(@group_amps(group), group.amps)),
    ("breaker_needed_amps", nudged(@needed(@group_amps(group)), group.breaker.needed)),
    ("breaker_size", group.breaker.chosen(@needed(@group_amps(group)), @breakers())),
  ])
  "\{\"name\": \"{name}\", \"chains\": [{chains}], {submitted}}"
}

fn Case.json(self) -> Text {
  var groups = List<Text>()
  for index, group in @groups() { groups.push(@group_json("roof {index}", group)) }
  """
    \{"site": \{"lowest_c": {@climate.cold()}, "highest_c": {@climate.cold() + @climate.span},
      "panel_heating_c": {@climate.heating}},
    "office": \{"max_volts": {decimal(@max_volts())}, "min_volts": {decimal(@min_volts())},
      "max_amps": {decimal(@max_amps())},
      "safety_factors": \{"current": {decimal(@current_factor * hundredth)},
        "equipment": {decimal(@equipment_factor * hundredth)}},
      {if @has_wires { @stock().json() } else { "" }}
      {@percent().map(units => "\"tolerance_percent\": {decimal(units)},") else ""}
      "fuse_sizes": [{@fuses().map(decimal).join(",")}],
      "breaker_sizes": [{@breakers().map(decimal).join(",")}]},
    "panels": \{"a": {@a.json(@largest_fuse(:a))}, "b": {@b.json(@largest_fuse(:b))}},
    "groups": [{groups.join(", ")}]}
    """
}

data Sizes { supplied: List<Int>, largest: Int?, chosen: Int? }
type Bound = maximum(Int) | minimum(Int) | size(Sizes)

// One row of the worksheet.
data Line {
  label: Text,
  unit: Text,
  value: Int,
  bound: Bound,
  submitted: Int?,
  correction: Int = 0,
  flatters_breaker: Bool = false,  // The breaker fails, and would pass on the submitted figure.
  flatters_wire: Bool = false,     // The same for either of the wire's rows.
  fails_breaker: Bool = false,     // The breaker passes, and would fail on the submitted figure.
  fails_wire: Bool = false,        // The same for either of the wire's rows.
  paper_minimums: List<Int> = [],  // A wire's minimum, as worked out from each submitted need.
  undersizing: Text? = none,       // How the size that the submitted figure leads to is too small.
}

fn Line.new(label: Str, unit: Str, value: Int, take bound: Bound, submitted: Nudge?) -> Line {
  Line { label, unit, value, bound, submitted: nudged(value, submitted) }
}

fn Sizes.suitable(self, amps: Int) -> List<Int> {
  @supplied.filter(size => amps <= size <= (@largest else size))
}

fn Sizes.undersizing(self, kind: Str, on_paper: Int?, amps: Int) -> Text? {
  fitted = try @suitable(try on_paper).min()
  right = try @suitable(amps).min()
  if @chosen is not none or fitted >= amps { return none }
  "leads to {kind} size {short(fitted)} A, but the true value needs {short(right)} A"
}

fn Line.room(self, value: Int, limit: Int) -> Int {
  if @bound is :minimum(_) { value - limit } else { limit - value }
}

fn Line.allows(self, value: Int) -> Bool {
  match @bound {
    :maximum(limit) => value <= limit
    :minimum(limit) => value >= limit
    :size(sizes) => sizes.suitable(value).any(size => sizes.chosen is none or sizes.chosen == size)
  }
}

fn Line.hides_failure(self) -> Bool {
  figure = @submitted else return false
  not @allows(@value)
    and (@allows(figure) or @paper_minimums.any(minimum => figure >= minimum and @value < minimum))
}

fn Line.rounded(self) -> Text {
  "{two_places(if @bound is :minimum(_) { @value } else { @value + hundredth - 1 })} {@unit}"
}

fn Line.against(self, kind: Str, limit: Int?) -> Text {
  units = limit else return "no size -"
  "{kind} {short(units)} {@unit} {two_places(@room(@value, units))} {@unit}"
}

fn Line.row(self) -> Text {
  comparison = match @bound {
    :maximum(limit) => @against("max", limit)
    :minimum(limit) => @against("min", limit)
    :size(sizes) if sizes.chosen is none => @against("size", sizes.suitable(@value).min())
    :size(sizes) => @against("size", sizes.suitable(0).filter(size => sizes.chosen == size).min())
  }

  submitted = if @submitted is some(figure) { "{short(figure)} {@unit}" } else { "-" }
  verdict = if @allows(@value) { "PASS" } else { "FAIL" }
  "{@label} {unrounded(@value)} {@rounded()} {comparison} {verdict} {submitted}"
}

fn Line.size_failure(self, sizes: Sizes) -> Text {
  cap = sizes.largest.map(size => " within the panels' largest fuse of {short(size)} A") else ""
  advice = if sizes.suitable(@value).min() is some(size) {
    "the smallest suitable size is {short(size)} A"
  } else {
    "no supplied size carries {@rounded()}{cap}"
  }

  chosen = sizes.chosen else return advice
  problem = if sizes.largest is some(largest) and chosen > largest {
    "is larger than the panels allow"
  } else if sizes.supplied.has(chosen) {
    "is too small"
  } else {
    "isn't a supplied size"
  }

  "the submitted {short(chosen)} A {problem}, and {advice}"
}

fn Line.failures(self) -> List<Text> {
  if @allows(@value) { return [] }
  reason = match @bound {
    :maximum(limit) => "{@rounded()} is over the limit of {short(limit)} {@unit}"
    :minimum(limit) => "{@rounded()} is under the minimum of {short(limit)} {@unit}"
    :size(sizes) => @size_failure(sizes)
  }

  ["FAIL: {@label}: {reason}."]
}

// `judge` tries the line's submitted figure on other rows. The correction is the shortest rounding
// that gets no line when it's submitted and judged in turn.
fn Line.judged(self, judge: fn(edit Line)) -> Line {
  var judged = Line { ..self, correction: @value }
  for places in 2..=9 {
    step = 10.pow(9 - places)
    rounded = if @bound is :minimum(_) { @value - @value % step } else { @value.round_up(step) }
    var again = Line { ..self, submitted: rounded }
    judge(edit again)
    if rounded > 0 and again.flags(none).is_empty() {
      judged.correction = rounded
      break
    }
  }

  judge(edit judged)
  judged
}

fn Line.judged_alone(self) -> Line {
  @judged((edit _line) => {})
}

// The least percentage that can be entered and that covers the submitted figure's difference.
fn Line.percent_off(self) -> i128? {
  difference = i128(((try @submitted) - @value).abs())
  (difference * 100 * one + @value - 1) / @value
}

// The office's tolerance is put near the difference of a figure that looks too safe.
fn Case.percent(self) -> Int? {
  if not @has_tolerance { return none }
  near = @groups()
    .flat_map(group => @checks(group))
    .filter(line => line.submitted is some(figure) and line.room(figure, line.value) > 0)
    .filter_map(line => line.percent_off().map(off => Int(min(off, 5 * one))))
  @tolerance.among(near + [one]).clamp(1, 5 * one)
}

fn Line.flags(self, tolerance: Int?) -> List<Text> {
  figure = @submitted else return []
  said = "{@label}: the submitted {short(figure)} {@unit}"
  advice = "It should read {unrounded(@correction)} {@unit}."
  is_close = tolerance is some(percent) and @percent_off() is some(off) and off <= percent
  if @hides_failure() {
    ["HIDES A FAILURE: {said} would pass, but the true value fails. {advice}"]
  } else if @flatters_breaker {
    ["HIDES A FAILURE: {said} would pass the breaker check, but the true value fails it. {advice}"]
  } else if @flatters_wire {
    ["HIDES A FAILURE: {said} would pass the wire check, but the true value fails it. {advice}"]
  } else if @undersizing is some(problem) {
    ["NEEDS A LARGER SIZE: {said} {problem}. {advice}"]
  } else if @allows(@value) and not @allows(figure) {
    ["Note: {said} would fail, but the true value passes. {advice}"]
  } else if @room(figure, @value) > 0 and not is_close {
    ["Note: {said} looks safer than the true value. {advice}"]
  } else if @fails_breaker {
    ["Note: {said} would fail the breaker check, but the true value passes it. {advice}"]
  } else if @fails_wire {
    ["Note: {said} would fail the wire check, but the true value passes it. {advice}"]
  } else {
    []
  }
}

fn lengths(passes: fn(Int) -> Bool, fails_a_drop: fn(Int) -> Bool) -> Text {
  var found = List<Int>()
  for count in 1..2000 {
    if passes(count) { found.push(count) }
  }

  range = match found {
    [] => "none"
    [only] => "only {only}"
    else => "{found[0]} to {found[found.size - 1]}"
  }

  count = found.last_where(fails_a_drop) else return range
  "{range} (a drop would fail at {count} or fewer)"
}

fn Feed.fails_its_drop_at(self, stock: Stock, volts: Int) -> Bool {
  changed = Feed { ..self, volts }
  changed.drop(changed.gauge(stock, @need)) > changed.max_drop(stock)
}

fn Feed.lines(self, name: Str, stock: Stock, need: Int) -> List<Line> {
  gauge = @gauge(stock, need)
  var wire =
    Line("{name} wire", "A", @carried(gauge), :minimum(@minimum(need)), @wiring.named?.amps)
  if @wiring.named is some(named) and named.is_near_lower_minimum {
    wire.submitted = nudged(@minimum(@need + Nudge.far_below.units), named.amps)
  }

  var drop = Line("{name} drop", "V", @drop(gauge), :maximum(@max_drop(stock)), @wiring.named?.drop)

  // A drop can be smaller than a nudge, and a submitted figure has to be above 0.
  drop.submitted = drop.submitted.map(figure => max(figure, 1))
  [wire, drop]
}

fn Feed.true_lines(self, name: Str, stock: Stock, submitted_needs: [Int?]) -> List<Line> {
  lines = @lines(name, stock, @need)
  minimums = submitted_needs.filter_map(need => need.map(amps => @minimum(amps)))
  [Line { ..lines[0], paper_minimums: minimums }.judged_alone(), lines[1].judged_alone()]
}

// One of the wire's rows passes with the first need, and fails with the second.
fn Feed.turns(self, stock: Stock, passing: Int, failing: Int) -> Bool {
  first = @lines("", stock, passing).map(line => line.allows(line.value))
  second = @lines("", stock, failing).map(line => line.allows(line.value))
  [0, 1].any(row => first[row] and not second[row])
}

// The line's submitted figure makes this the wire's need.
fn Line.try_on_wire(edit self, wire: Feed?, stock: Stock, on_paper: Int?) {
  feed = wire else return
  need = on_paper else return
  @flatters_wire = feed.turns(stock, need, feed.need)
  @fails_wire = feed.turns(stock, feed.need, need)
}

fn Feed.description(self, stock: Stock) -> Text {
  gauge = @gauge(stock, @need)
  is_last_resort = @wiring.named is none and @suitable(stock, @need).is_empty()
  [
    if is_last_resort { "none suits, and the largest is {gauge.name}" } else { gauge.name },
    "{short(gauge.amps)} A × {@wiring.heat.factor()} × {@wiring.bundle.factor()}",
    "{@wiring.meters} m at {short(gauge.tenths_of_ohms * one / 10)} ohms/km",
  ].join(", ")
}

fn Case.checks(self, group: Group) -> List<Line> {
  stock = @stock()
  var lines = List<Line>()
  for index, chain in group.chains() {
    (name, panels) = ("Chain {index + 1}", chain.panels())
    fuse = @needed(@chain_amps(chain))
    (fuses, feed) = (@fuses_for(chain), @chain_feed(chain))
    fuse_line = Line("{name} fuse", "A", fuse, :size(fuses), chain.fuse.needed)
      .judged((edit line) => {
        line.undersizing = fuses.undersizing("fuse", line.submitted, fuse)
        line.try_on_wire(feed, stock, line.submitted)
      })

    highest =
      Line("{name} highest voltage", "V", @high(panels), :maximum(@max_volts()), chain.highest)
    lowest = Line("{name} lowest voltage", "V", @low(panels), :minimum(@min_volts()), chain.lowest)
    lines += [highest.judged_alone(), lowest.judged_alone(), fuse_line]
    if feed is some(wire) { lines += wire.true_lines(name, stock, [fuse_line.submitted]) }
  }

  amps = @group_amps(group)
  (breakers, feed) = (@breakers_for(group), @group_feed(group))
  breaker = Line("Group breaker", "A", @needed(amps), :size(breakers), group.breaker.needed)
    .judged((edit line) => {
      line.undersizing = breakers.undersizing("breaker", line.submitted, line.value)
      line.try_on_wire(feed, stock, line.submitted)
    })

  current = Line("Group current", "A", amps, :maximum(@max_amps()), group.amps)
    .judged((edit line) => {
      need = @worked_out(line.submitted) else return
      line.flatters_breaker = breaker.allows(need) and not breaker.allows(breaker.value)
      line.fails_breaker = not breaker.allows(need) and breaker.allows(breaker.value)
      line.undersizing = breakers.undersizing("breaker", need, breaker.value)
      line.try_on_wire(feed, stock, need)
    })

  needs = [@worked_out(current.submitted), breaker.submitted]
  lines + [current, breaker] + (feed?.true_lines("Group", stock, needs) else [])
}

// A size is a whole number of units, so rounding the product up doesn't change what carries it.
fn Case.worked_out(self, amps: Int?) -> Int? { ((try amps) * @equipment_factor).ceil_div(100) }

fn Case.heading_lines(self) -> List<Text> {
  parts = "{@climate.cold() + @climate.span} °C air + {@climate.heating} °C in the sun"
  lines: List<Text> = [
    "Solar worksheet",
    "Results come from unrounded values. Rounded values and margins lean toward caution.",
    "Panels run from {@climate.cold()} °C to {@climate.hot()} °C ({parts}).",
  ]
  percent = @percent() else return lines
  lines + ["The office's tolerance for submitted figures is {short(percent)}%."]
}

fn formula(tenths: Int, unit: Str, drift: Int, celsius: Int) -> Text {
  change = "{if drift < 0 { "-" } else { "+" }} {short(drift.abs() * hundredth)}%"
  "{short(tenths * one / 10)} {unit} × (1 {change} × ({celsius} - 25))"
}

fn Case.panel_lines(self, name: Name) -> List<Text> {
  (model, amps) = (@model(name), @panel_amps(name))
  highest = formula(model.vmp + model.voc_extra, "V", -model.voc_drift, @climate.cold())
  lowest = formula(model.vmp, "V", -model.vmp_drift, @climate.hot())
  current = formula(model.isc, "A", model.isc_drift, @climate.hot())
  (first, second) = (short(@current_factor * hundredth), short(@equipment_factor * hundredth))
  [
    "Panel {name.name}",
    "Highest voltage {highest} = {unrounded(model.high(@climate))} V",
    "Lowest voltage {lowest} = {unrounded(model.low(@climate))} V",
    "Current {current} × {first} = {unrounded(amps)} A",
    "For equipment {unrounded(amps)} A × {second} = {unrounded(@needed(amps))} A",
    "Largest fuse {short(@largest_fuse(name))} A",
  ]
}

// Whether a drop row would fail, if this were the lowest voltage of the chain at `index`.
fn Case.fails_a_drop(self, stock: Stock, group: Group, index: Int, volts: Int) -> Bool {
  var lowest = volts
  for other, chain in group.chains() {
    if other != index { lowest = min(lowest, @low(chain.panels())) }
  }

  (@chain_feed(group.chains()[index])?.fails_its_drop_at(stock, volts) else false)
    or (@group_feed(group)?.fails_its_drop_at(stock, lowest) else false)
}

fn Case.length_lines(self, group: Group) -> List<Text> {
  (min_volts, max_volts, stock) = (@min_volts(), @max_volts(), @stock())
  var lines: List<Text> = ["Chain lengths that pass the voltage limits"]
  for index, chain in group.chains() {
    mixed = if chain.others is none { "" } else { " (with its other panels unchanged)" }
    for (name, _) in chain.panels() {
      others = chain.panels().filter(((other, _)) => other != name)
      (high, low) = (@model(name).high(@climate), @model(name).low(@climate))
      (others_high, others_low) = (@high(others), @low(others))
      found = lengths(
        n => n * high + others_high <= max_volts and n * low + others_low >= min_volts,
        n => @fails_a_drop(stock, group, index, n * low + others_low),
      )
      lines.push("Chain {index + 1}, {name.name}{mixed}: {found}")
    }
  }

  lines
}

fn Case.group_lines(self, group: Group) -> List<Text> {
  var lines = List<Text>()
  for index, chain in group.chains() {
    panels = chain.panels().map(((name, count)) => "{count} × {name.name}").join(" + ")
    copies = if chain.copies > 1 { " ({chain.copies} such chains in parallel)" } else { "" }
    lines.push("Chain {index + 1}: {panels}{copies}")
    if @chain_feed(chain) is some(feed) {
      lines.push("Chain {index + 1} wire: {feed.description(@stock())}")
    }
  }

  if @group_feed(group) is some(feed) { lines.push("Group wire: {feed.description(@stock())}") }
  checks = @checks(group)
  lines.push("Check Unrounded Rounded Limit Margin Result Submitted")
  lines += checks.map(line => line.row())
  tolerance = @percent()
  lines += checks.flat_map(line => line.failures() + line.flags(tolerance))
  lines += @length_lines(group)
  if checks.any(line => line.unit == "A" and not line.allows(line.value)) {
    lines.push("Length doesn't change current, so the current or equipment failure would remain.")
  }

  lines
}

fn Case.result_line(self) -> Text {
  checks = @groups().flat_map(group => @checks(group))
  verdict = if checks.all(line => line.allows(line.value)) { "PASS" } else { "FAIL" }
  tolerance = @percent()
  flags = checks.flat_map(line => line.flags(tolerance))
  hidden = match checks.count(
    line => line.hides_failure() or line.flatters_breaker or line.flatters_wire
  ) {
    0 => ""
    1 => "1 submitted figure hides a failure"
    count => "{count} submitted figures hide a failure"
  }

  too_small = match flags.count(flag => flag.starts_with("NEEDS A LARGER SIZE")) {
    0 => ""
    1 => "1 submitted figure leads to too small a size"
    count => "{count} submitted figures lead to too small a size"
  }

  match (hidden.is_empty(), too_small.is_empty()) {
    (true, true) => "Result: {verdict}"
    (false, false) => "Result: {verdict} ({hidden}; {too_small})"
    else => "Result: {verdict} ({hidden}{too_small})"
  }
}

test "the worksheet matches the model" (generated: Case) {
  drawn = Case { ..generated, has_wires: each(false, true), has_tolerance: each(false, true) }
  case = drawn.with_plausible_units()
  if case != drawn {
    expect application.read(drawn.json()) fails application.Mistake { .. }
  }

  if case.a.voltages_cross(case.climate) or case.b.voltages_cross(case.climate) {
    expect application.read(case.json()) fails application.Mistake { .. }
    return
  }

  var expected = case.heading_lines() + case.panel_lines(:a) + case.panel_lines(:b)
  for index, group in case.groups() {
    expected.push("Group roof {index}")
    expected += case.group_lines(group)
  }

  expected.push(case.result_line())
  printed = lines_of(case.json()).filter(line => not line.is_empty())
  expect printed.join("\n") == expected.join("\n")
}
