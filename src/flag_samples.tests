// Applications with misleading figures, and the lines that those figures get.
import ./samples { example, roof, short_wire, wired_example }

pub fn flags_in(lines: [Text]) -> List<Text> {
  lines.filter(line => line.contains("It should read"))
}

// The example with weaker panels, and these submitted figures. Its fuse has to carry 15.003 A, its
// current is 24.005 A and its breaker has to carry 30.007 A.
pub fn just_over_a_size(chain: Str, group: Str, values: [(Str, Str)] = []) -> Text {
  filed = roof(`"copies": 2, "submitted": {` + chain + "}", `"submitted": {` + group + "}")
  groups = "[{filed}]"
  example([("groups", groups[..]), ("isc_amps", "9.4")] + values)
}

pub const fuse_warning: Text =
  "NEEDS A LARGER SIZE: Chain 1 fuse: the submitted 15 A leads to fuse size 15 A, "
    + "but the true value needs 20 A. It should read 15.01 A."

pub const current_warning: Text =
  "NEEDS A LARGER SIZE: Group current: the submitted 24 A leads to breaker size 30 A, "
    + "but the true value needs 40 A. It should read 24.01 A."

pub const breaker_warning: Text =
  "NEEDS A LARGER SIZE: Group breaker: the submitted 30 A leads to breaker size 30 A, "
    + "but the true value needs 40 A. It should read 30.01 A."

// A need of 15.003 A takes a 20 A fuse, but it's filed as 15 A, which takes 15 A. One of 18.195 A
// takes an 18.5 A fuse, but it's filed as 19 A, which takes 20 A.
pub table FiledNeed | amps: Int | isc_amps: Str | fuse_sizes: Str {
  too_low           | 15        | "9.4"         | "[10, 15, 20, 25, 30]"
  too_high          | 19        | "11.4"        | "[10, 18.5, 20, 25, 30]"
}

// One chain with a short wire, from an office with these wire sizes.
pub fn with_fuse_need(need: FiledNeed, sizes: Str, values: [(Str, Str)] = []) -> Text {
  group = roof(chain: short_wire + `, "submitted": {"fuse_needed_amps": ` + "{need.amps}}")
  own = [("isc_amps", need.isc_amps), ("fuse_sizes", need.fuse_sizes), ("wire_sizes", sizes)]
  wired_example(group, own + values)
}

pub const hidden_wire_warning: Text =
  "HIDES A FAILURE: Chain 1 fuse: the submitted 15 A would pass the wire check, "
    + "but the true value fails it. It should read 15.01 A."
