// The chain lengths that would pass the voltage limits.
import big
import ./chains { Chain, Run, Voltage, series_volts }
import ./exact { Exact, Number, value_of }

// Every count from `fewest` to `most`.
pub data Counts { fewest: big.Integer, most: big.Integer }

pub spec fn lists(counts: Counts?, count: Int) -> Bool {
  counts is some(range) and range.fewest.value() <= count <= range.most.value()
}

// The chain's voltage if it had `count` panels in this run, and the others stayed as they are.
pub spec fn series_volts_with(chain: Chain, run: Run, count: Int, voltage: Voltage) -> Int {
  series_volts(chain.runs, voltage) + (count - run.count) * run.volts_each(voltage).value()
}

// Each run has an entry, which lists all the counts that meet both limits, and no others.
pub spec fn are_passing_counts(
  counts: [Counts?],
  chain: Chain,
  min_volts: Number,
  max_volts: Number,
) -> Bool {
  counts.size == chain.runs.size and every at, run in chain.runs {
    every count: Int {
      lists(counts[at], count)
        == (count >= 1
          and series_volts_with(chain, run, count, :highest) <= value_of(max_volts)
          and series_volts_with(chain, run, count, :lowest) >= value_of(min_volts))
    }
  }
}

// For each run of the chain, how many panels it could have. In a chain of one model, those are the
// chain's lengths.
pub fn passing_counts(chain: Chain, min_volts: Number, max_volts: Number) -> List<Counts?> {
  claim are_passing_counts(result, chain, min_volts, max_volts)

  room_above = Exact.of(max_volts).minus(chain.volts(:highest))
  room_below = chain.volts(:lowest).minus(Exact.of(min_volts))
  chain.runs.map(run => counts_within(run, room_above, room_below))
}

// Panels can be added until the room above is used up, and removed until the room below is.
fn counts_within(run: Run, room_above: Exact, room_below: Exact) -> Counts? {
  claim every count: Int {
    lists(result, count)
      == (count >= 1
        and (count - run.count) * run.worst_case.highest_volts.value() <= room_above.value()
        and (run.count - count) * run.worst_case.lowest_volts.value() <= room_below.value())
  }

  claim if result is some(counts) { counts.fewest.value() <= counts.most.value() }

  now = big.Integer.from_int(run.count)
  most = now.add(room_above.whole_steps(run.worst_case.highest_volts))
  var fewest = now.sub(room_below.whole_steps(run.worst_case.lowest_volts))
  if fewest.sign() <= 0 { fewest = big.Integer.from_int(1) }
  if fewest.compare(most) > 0 { return none }
  Counts { fewest, most }
}
