// Reads the clerk's JSON file into a Design.
import json { Json }
import scan
import ./chains { Chain, Count, Group, Run, SubmittedChain, SubmittedGroup }
import ./panel { WorstCase, Panel, Site }
import ./wires { NamedSize, Route, Wire }
import ./worksheet { Design, Office }

// The message says where the mistake is.
pub data Mistake { message: Text }

// An empty list would have nothing to fail, and so would look like a pass.
type PanelCounts = Map<Text, Count> where it.size > 0, "can't be empty"
type ChainEntries = List<ChainEntry> where it.size > 0, "can't be empty"
type GroupEntries = List<GroupEntry> where it.size > 0, "can't be empty"

data Application is Json {
  title: Text = "",
  site: Site,
  office: Office,
  panels: Map<Text, Panel>,
  groups: GroupEntries,
}

data GroupEntry is Json {
  name: Text,
  chains: ChainEntries,
  wire: Route? = none,
  submitted: SubmittedGroup = SubmittedGroup {},
} where submitted.wire_size is none or wire is not none, "wire_size needs a wire"

data ChainEntry is Json {
  panels: PanelCounts,
  copies: Count = 1,
  wire: Route? = none,
  submitted: SubmittedChain = SubmittedChain {},
} where submitted.wire_size is none or wire is not none, "wire_size needs a wire"

// The wire has the route that was entered, the office's sizes and limit, and the size that was
// named.
spec fn is_wire_for(wire: Wire?, route: Route?, size_name: Text?, office: Office) -> Bool {
  made = wire else return route is none
  made.route == route
    and identical(made.sizes, office.wire_sizes)
    and made.max_drop_percent == office.max_drop_percent
    and made.submitted_size?.name == size_name
    and if made.submitted_size is some(named) { made.supplies(named) }
}

spec fn can_check_wire(route: Route?, size_name: Text?, office: Office) -> Bool {
  if route is none { return true }
  office.max_drop_percent is not none
    and office.wire_sizes.size > 0
    and if size_name is some(name) { office.wire_sizes.has(name) }
}

// The chain has the entry's models and counts, in order.
spec fn ChainEntry.describes(self, chain: Chain, office: Office) -> Bool {
  chain.copies == @copies
    and chain.submitted == @submitted
    and is_wire_for(chain.wire, @wire, @submitted.wire_size, office)
    and chain.runs.size == @panels.size
    and every at, entry in @panels.entry_list() {
      chain.runs[at].model == entry.key and chain.runs[at].count == entry.value
    }
}

spec fn GroupEntry.describes(self, group: Group, office: Office) -> Bool {
  group.name == @name
    and group.submitted == @submitted
    and is_wire_for(group.wire, @wire, @submitted.wire_size, office)
    and group.chains.size == @chains.size
    and every at, entry in @chains { entry.describes(group.chains[at], office) }
}

// Nothing that the clerk entered is lost, changed or moved, and nothing is added.
spec fn Application.describes(self, design: Design) -> Bool {
  design.title == @title
    and design.site == @site
    and design.office == @office
    and (every model: Text { design.models.get(model)?.panel == @panels.get(model) })
    and design.groups.size == @groups.size
    and every at, entry in @groups { entry.describes(design.groups[at], @office) }
}

spec fn ChainEntry.uses_only<T>(self, models: Map<Text, T>) -> Bool {
  every model, _ in @panels { models.has(model) }
}

spec fn GroupEntry.uses_only<T>(self, models: Map<Text, T>) -> Bool {
  every entry in @chains { entry.uses_only(models) }
}

spec fn GroupEntry.can_check_wires(self, office: Office) -> Bool {
  can_check_wire(@wire, @submitted.wire_size, office) and every entry in @chains {
    can_check_wire(entry.wire, entry.submitted.wire_size, office)
  }
}

// It has no impossible panel, no chain with an unknown model, and no wire that can't be checked.
spec fn Application.is_acceptable(self) -> Bool {
  (every _, panel in @panels { panel.is_possible_at(@site) })
    and every entry in @groups { entry.uses_only(@panels) and entry.can_check_wires(@office) }
}

pub fn read(source: [u8]) -> Design {
  claim if decode(source) returns application {
    succeeds == application.is_acceptable() and if succeeds { application.describes(result) }
  }

  decode(source).design()
}

fn decode(source: [u8]) -> Application {
  text = source.utf8() else fail Mistake { message: "the file isn't UTF-8 text" }

  // It's strict so that a misspelled "copies" or "submitted" isn't skipped.
  json.decode_strict<Application>(text) catch e { fail mistake_at(e, text) }
}

fn Application.design(take self) -> Design {
  claim if succeeds { (old self).describes(result) }
  claim succeeds == (old self).is_acceptable()

  Application { title, site, office, panels, groups } = take self
  var models = Map<Text, WorstCase>()
  for model, ratings in panels {
    models[model] = ratings.worst_case(site, office.safety_factors) else fail Mistake {
      message: "panel \"{model}\": a rating falls to 0 or below at these temperatures, "
        + "or vmp_volts ends up above voc_volts, so check its coefficients",
    }
  }

  prove every model: Text { models.has(model) == panels.has(model) }
  wired = groups.map(entry => entry.group(models, office))
  Design(title, site, office, models, wired)
}

fn GroupEntry.group(self, models: Map<Text, WorstCase>, office: Office) -> Group {
  claim if succeeds { @describes(result, office) and result.is_made_of(models) }
  claim succeeds == (@uses_only(models) and @can_check_wires(office))

  var chains = List<Chain>()
  for at, entry in @chains {
    chain = entry.chain(models, office) catch e { fail @with_place(e, chain_at: at) }
    chains.push(chain)
  }

  wire = wire_for(@wire, @submitted.wire_size, office) catch e { fail @with_place(e) }
  Group { name: @name, chains, submitted: @submitted, wire }
}

fn GroupEntry.with_place(self, mistake: Mistake, chain_at: Size? = none) -> Mistake {
  chain = if chain_at is some(at) { ", chain {at + 1}" } else { "" }
  Mistake { message: "group \"{@name}\"{chain}: {mistake.message}" }
}

fn ChainEntry.chain(self, models: Map<Text, WorstCase>, office: Office) -> Chain {
  claim if succeeds { @describes(result, office) and result.is_made_of(models) }
  claim succeeds == (@uses_only(models) and can_check_wire(@wire, @submitted.wire_size, office))

  var runs = List<Run>()
  for model, count in @panels {
    worst_case = models.get(model)
      else fail Mistake { message: "\"{model}\" isn't one of the panels" }

    runs.push(Run { model, worst_case, count })
  }

  wire = wire_for(@wire, @submitted.wire_size, office)
  Chain { runs, copies: @copies, submitted: @submitted, wire }
}

fn wire_for(entered: Route?, size_name: Text?, office: Office) -> Wire? {
  claim if succeeds { is_wire_for(result, entered, size_name, office) }
  claim succeeds == can_check_wire(entered, size_name, office)

  route = try entered
  max_drop_percent = office.max_drop_percent
    else fail Mistake { message: "a wire needs the office's max_drop_percent" }

  sizes = office.wire_sizes
  if sizes.size == 0 {
    fail Mistake { message: "a wire needs at least one size in the office's wire_sizes" }
  }

  var submitted_size: NamedSize? = none
  if size_name is some(name) {
    size = sizes.get(name)
      else fail Mistake { message: "the wire_size \"{name}\" isn't one of the wire_sizes" }

    submitted_size = NamedSize { name, size }
  }

  Wire { route, sizes, max_drop_percent, submitted_size }
}

fn mistake_at(error: json.Error, text: Str) -> Mistake {
  reason = "{error.reason}"
  var message = ""

  // Some reasons already give their line.
  if error.offset is some(offset) and not reason.contains("line ") {
    message.add("line {scan.position(text, offset).line}: ")
  }

  if not error.path.is_empty() { message.add("{error.path}: ") }
  Mistake { message: message + reason }
}
