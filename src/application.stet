// Reads the clerk's JSON file into a Design.
import json { Json }
import scan
import ./panel { Figures, Panel, Site }
import ./wiring { Chain, Count, Group, Run, SubmittedChain, SubmittedGroup }
import ./worksheet { Design, Office }

// The message says where the mistake is.
pub data Mistake { message: Text }

// An empty list would have nothing to fail, and so would look like a pass.
type PanelCounts = Map<Text, Count> where it.size > 0, "can't be empty"
type ChainEntries = List<ChainEntry> where it.size > 0, "can't be empty"
type GroupEntries = List<GroupEntry> where it.size > 0, "can't be empty"

data Application is Json {
  title: Text = "",
  site: Site,
  office: Office,
  panels: Map<Text, Panel>,
  groups: GroupEntries,
}

data GroupEntry is Json {
  name: Text,
  chains: ChainEntries,
  submitted: SubmittedGroup = SubmittedGroup {},
}

data ChainEntry is Json {
  panels: PanelCounts,
  copies: Count = 1,
  submitted: SubmittedChain = SubmittedChain {},
}

// The chain has the entry's models and counts, in order.
spec fn ChainEntry.describes(self, chain: Chain) -> Bool {
  chain.copies == @copies
    and chain.submitted == @submitted
    and chain.runs.size == @panels.size
    and every at, entry in @panels.entry_list() {
      chain.runs[at].model == entry.key and chain.runs[at].count == entry.value
    }
}

spec fn GroupEntry.describes(self, group: Group) -> Bool {
  group.name == @name
    and group.submitted == @submitted
    and group.chains.size == @chains.size
    and every at, entry in @chains { entry.describes(group.chains[at]) }
}

// Nothing that the clerk entered is lost, changed or moved, and nothing is added.
spec fn Application.describes(self, design: Design) -> Bool {
  design.title == @title
    and design.site == @site
    and design.office == @office
    and (every model: Text { design.models.get(model)?.panel == @panels.get(model) })
    and design.groups.size == @groups.size
    and every at, entry in @groups { entry.describes(design.groups[at]) }
}

spec fn GroupEntry.uses_only<T>(self, models: Map<Text, T>) -> Bool {
  every entry in @chains {
    every model, _ in entry.panels { models.has(model) }
  }
}

// It has no impossible panel, and no chain with an unknown model.
spec fn Application.is_acceptable(self) -> Bool {
  (every _, panel in @panels { panel.is_possible_at(@site) })
    and every entry in @groups { entry.uses_only(@panels) }
}

pub fn read(source: [u8]) -> Design {
  claim if decode(source) returns application {
    succeeds == application.is_acceptable() and if succeeds { application.describes(result) }
  }

  decode(source).design()
}

fn decode(source: [u8]) -> Application {
  text = source.utf8() else fail Mistake { message: "the file isn't UTF-8 text" }

  // It's strict so that a misspelled "copies" or "submitted" isn't skipped.
  json.decode_strict<Application>(text) catch e { fail mistake_at(e, text) }
}

fn Application.design(take self) -> Design {
  claim if succeeds { (old self).describes(result) }
  claim succeeds == (old self).is_acceptable()

  Application { title, site, office, panels, groups } = take self
  var models = Map<Text, Figures>()
  for model, ratings in panels {
    models[model] = ratings.figures(site, office.safety_factors) else fail Mistake {
      message: "panel \"{model}\": a rating falls to 0 or below at these temperatures, "
        + "or vmp_volts ends up above voc_volts, so check its coefficients",
    }
  }

  prove every model: Text { models.has(model) == panels.has(model) }
  wired = groups.map(entry => entry.group(models))
  Design(title, site, office, models, wired)
}

fn GroupEntry.group(self, models: Map<Text, Figures>) -> Group {
  claim if succeeds { @describes(result) and result.is_made_of(models) }
  claim succeeds == @uses_only(models)

  var chains = List<Chain>()
  for index, entry in @chains {
    var runs = List<Run>()
    for model, count in entry.panels {
      figures = models.get(model) else fail Mistake {
        message: "group \"{@name}\", chain {index + 1}: \"{model}\" isn't one of the panels",
      }

      runs.push(Run { model, figures, count })
    }

    chains.push(Chain { runs, copies: entry.copies, submitted: entry.submitted })
  }

  Group { name: @name, chains, submitted: @submitted }
}

fn mistake_at(error: json.Error, text: Str) -> Mistake {
  reason = "{error.reason}"
  var message = ""

  // Some reasons already give their line.
  if error.offset is some(offset) and not reason.contains("line ") {
    message.add("line {scan.position(text, offset).line}: ")
  }

  if not error.path.is_empty() { message.add("{error.path}: ") }
  Mistake { message: message + reason }
}
