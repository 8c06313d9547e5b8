#!/usr/bin/env python3
"""Runs the built program on a very large application and on the most extreme numbers.

Python's exact fractions say what the answers should be.
"""
import json
import os
import subprocess
from fractions import Fraction

LARGEST = "9223372036.854775807"
MOST_HEATING = "9223372011.854775807"  # It takes a panel from 25 °C to LARGEST.
SMALLEST = "0.000000001"
MOST_PANELS = 2**63 - 1


def run(
    lowest_c, rating, drift, factor, chains, amps_drift=None, heating_c="0", office={}, group={}
):
    """Returns the exit code and the worksheet's lines. Numbers are quoted to keep every digit."""
    application = {
        "site": {"lowest_c": lowest_c, "highest_c": "25", "panel_heating_c": heating_c},
        "office": {
            "max_volts": LARGEST,
            "min_volts": "0",
            "max_amps": LARGEST,
            "safety_factors": {"current": factor, "equipment": factor},
            "fuse_sizes": list(range(1, 31)),
            "breaker_sizes": [LARGEST],
            **office,
        },
        "panels": {
            "P": {
                "voc_volts": rating,
                "vmp_volts": rating,
                "isc_amps": rating,
                "max_fuse_amps": LARGEST,
                "voc_percent_per_c": "-" + drift,
                "vmp_percent_per_c": "-" + drift,
                "isc_percent_per_c": amps_drift or drift,
            }
        },
        "groups": [{"name": "roof", "chains": chains, **group}],
    }
    with open("application.json", "w") as file:
        json.dump(application, file)
    done = subprocess.run([os.environ["PROGRAM"], "application.json"], capture_output=True)
    assert (done.stderr != b"") == (done.returncode == 2), done.stderr
    return done.returncode, [line.strip() for line in done.stdout.decode().splitlines()]


def row(lines, label):
    """Returns a row's unrounded value and its margin, which is None if it has none."""
    [words] = [line[len(label) :].split() for line in lines if line.startswith(label + " ")]
    return Fraction(words[0]), None if words[3] == "no" else Fraction(words[6])


def cold_volts(rating, drift, celsius):
    return Fraction(rating) * (1 - Fraction(drift) / 100 * (Fraction(celsius) - 25))


# The largest numbers don't overflow.
chain = {"panels": {"P": MOST_PANELS}, "copies": MOST_PANELS}
code, lines = run("-273.15", LARGEST, LARGEST, LARGEST, [chain], amps_drift="0")
volts = MOST_PANELS * cold_volts(LARGEST, LARGEST, "-273.15")
value, margin = row(lines, "Chain 1 highest voltage")
assert code == 1 and value == volts
assert margin <= Fraction(LARGEST) - volts < margin + Fraction("0.01")
assert row(lines, "Group breaker") == (MOST_PANELS * Fraction(LARGEST) ** 3, None)

# Nor does the largest current coefficient, though in the cold it takes the current below 0.
assert run("-273.15", LARGEST, LARGEST, LARGEST, [chain]) == (2, [])
code, lines = run("25", LARGEST, "0", LARGEST, [chain], amps_drift=LARGEST, heating_c=MOST_HEATING)
amps = Fraction(LARGEST) ** 3 * (1 + Fraction(LARGEST) / 100 * (Fraction(LARGEST) - 25))
assert code == 1 and row(lines, "Group breaker") == (MOST_PANELS * amps, None)

# The smallest numbers lose no digit, though coefficients that small are refused as a wrong unit.
chain = {"panels": {"P": 1}}
assert run("24.999999999", SMALLEST, SMALLEST, "1.000000001", [chain]) == (2, [])
code, lines = run("24.999999999", SMALLEST, "0.050000001", "1.000000001", [chain], "0.002000001")
volts = cold_volts(SMALLEST, "0.050000001", "24.999999999")
assert code == 0 and row(lines, "Chain 1 highest voltage")[0] == volts
assert f"Chain 1, P: 1 to {Fraction(LARGEST) // volts}" in lines

# Far more chains than any roof has.
code, lines = run("-10", "10.1", "0.3", "1.25", [{"panels": {"P": 12}}] * 20_000)
assert code == 0 and row(lines, "Group current")[0] == 20_000 * Fraction("10.1") * Fraction("1.25")

# Each of them can have a warning.
chain = {"panels": {"P": 12}, "submitted": {"fuse_needed_amps": 15}}
code, lines = run("-10", "10.1", "0.3", "1.25", [chain] * 20_000)
assert code == 0 and sum(line.startswith("NEEDS A LARGER SIZE") for line in lines) == 20_000
assert lines[-1] == "Result: PASS (20,000 submitted figures lead to too small a size)"

# A wire's figures and limits keep every digit too. The smallest drop has 50 decimal places.
ALMOST_ONE = "0.999999999"
for number, count in [(SMALLEST, 1), (LARGEST, MOST_PANELS)]:
    wire = {"wire": {"length_m": number, "heat_factor": SMALLEST, "bundle_factor": ALMOST_ONE}}
    size = {"amps": number, "ohms_per_km": number}
    office = {"max_drop_percent": ALMOST_ONE, "wire_sizes": {"W": size}}
    chain = {"panels": {"P": count}, "copies": count, **wire}
    code, lines = run(
        "25", number, "0.050000001", "1.25", [chain], "0.002000001", SMALLEST, office, wire
    )
    amps = Fraction(number) * (1 + Fraction("0.002000001") / 100 * Fraction(SMALLEST))
    volts = count * cold_volts(number, "0.050000001", "25.000000001")
    assert code == 1
    for name, copies in [("Chain 1", 1), ("Group", count)]:
        carried = Fraction(number) * Fraction(SMALLEST) * Fraction(ALMOST_ONE)
        drop = 2 * Fraction(number) ** 2 / 1000 * amps * copies
        limit = volts * Fraction(ALMOST_ONE) / 100
        value, margin = row(lines, name + " drop")
        assert row(lines, name + " wire")[0] == carried and value == drop
        assert margin <= limit - drop < margin + Fraction("0.01")
        [line] = [line for line in lines if line.startswith(name + " drop")]
        assert Fraction(line.split(" max ")[1].split()[0]) == limit

# Each of 20,000 chains can hide its wire's failure, which takes two searches of the sizes.
sizes = {f"W{n}": {"amps": f"15.{n:02}", "ohms_per_km": 5} for n in range(30)}
chain = {
    "panels": {"P": 12},
    "wire": {"length_m": 10, "heat_factor": 1, "bundle_factor": 1},
    "submitted": {"fuse_needed_amps": 15},
}
office = {"max_drop_percent": 2, "wire_sizes": sizes}
code, lines = run("-10", "10.1", "0.3", "1.25", [chain] * 20_000, office=office)
assert code == 1 and sum("would pass the wire check" in line for line in lines) == 20_000
assert lines[-1] == "Result: FAIL (20,000 submitted figures hide a failure)"

# So can each one's wire_amps, together with its need, however close both are.
chain["wire"]["heat_factor"] = "0.99"
chain["submitted"].update(wire_size="W0", wire_amps=15, highest_volts=133, lowest_volts=122)
office["tolerance_percent"] = 5
code, lines = run("-10", "10.1", "0.3", "1.25", [chain] * 20_000, office=office)
assert code == 1 and not any(line.startswith("Note") for line in lines)
assert lines[-1] == (
    "Result: FAIL (20,000 submitted figures hide a failure; "
    "20,000 submitted figures lead to too small a size)"
)

# The smallest tolerance of the largest voltage is 0.09223372036854775807 V.
for figure, notes in [("9223372036.762542087", 0), ("9223372036.762542086", 1)]:
    chain = {"panels": {"P": 1}, "submitted": {"highest_volts": figure}}
    code, lines = run("25", LARGEST, "0", "1", [chain], office={"tolerance_percent": SMALLEST})
    assert code == 1 and sum(line.startswith("Note") for line in lines) == notes

# Each of 20,000 chains is tried on the group's drop. Only the last is too short for it now.
wire = {"length_m": 1, "heat_factor": 1, "bundle_factor": 1}
office = {"max_drop_percent": 2, "wire_sizes": {"W": {"amps": LARGEST, "ohms_per_km": "0.005"}}}
chains = [{"panels": {"P": 10}}] * 19_999 + [{"panels": {"P": 9}}]
code, lines = run("25", "10", "0", "1", chains, office=office, group={"wire": wire})
assert code == 1 and sum(line.endswith("fail at 922337203 or fewer)") for line in lines) == 19_999
assert "Chain 20000, P: 1 to 922337203 (a drop would fail at 9 or fewer)" in lines

# The largest length that fails is found among billions, and the one just on the limit passes.
office = {"max_drop_percent": SMALLEST, "wire_sizes": {"W": {"amps": 1, "ohms_per_km": 1000}}}
code, lines = run("25", SMALLEST, "0", "1", [{"panels": {"P": 1}, "wire": wire}], office=office)
assert f"Chain 1, P: 1 to {MOST_PANELS} (a drop would fail at {2 * 10**11 - 1} or fewer)" in lines

# Each of 20,000 needs can be too high for its wire, with a correction that takes all nine places.
need = "10.111111111"
chain = {"panels": {"P": 12}, "wire": wire, "submitted": {"fuse_needed_amps": 11}}
sizes = {"W": {"amps": need, "ohms_per_km": 5}}
office = {"max_drop_percent": 2, "wire_sizes": sizes, "fuse_sizes": [need, 20]}
code, lines = run("25", need, "0", "1", [chain] * 20_000, office=office)
note = f"would fail the wire check, but the true value passes it. It should read {need} A."
assert code == 0 and sum(line.endswith(note) for line in lines) == 20_000
assert lines[-1] == "Result: PASS"
