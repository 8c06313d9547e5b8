// Reads the clerk's JSON file into a Design.
import json { Json }
import scan
import ./panel { Figures, Panel, Site }
import ./wiring { Chain, Count, Group, Run, SubmittedChain, SubmittedGroup }
import ./worksheet { Design, Office }

// The message says where the mistake is.
pub data Mistake { message: Text }

// An empty list would have nothing to fail, and so would look like a pass.
type PanelCounts = Map<Text, Count> where it.size > 0, "can't be empty"
type ChainEntries = List<ChainEntry> where it.size > 0, "can't be empty"
type GroupEntries = List<GroupEntry> where it.size > 0, "can't be empty"

data Application is Json {
  title: Text = "",
  site: Site,
  office: Office,
  panels: Map<Text, Panel>,
  groups: GroupEntries,
}

data GroupEntry is Json {
  name: Text,
  chains: ChainEntries,
  submitted: SubmittedGroup = SubmittedGroup {},
}

data ChainEntry is Json {
  panels: PanelCounts,
  copies: Count = 1,
  submitted: SubmittedChain = SubmittedChain {},
}

pub fn read(source: [u8]) -> Design {
  text = source.utf8() else fail Mistake { message: "the file isn't UTF-8 text" }

  // It's strict so that a misspelled "copies" or "submitted" isn't skipped.
  application = json.decode_strict<Application>(text) catch e { fail mistake_at(e, text) }

  Application { title, site, office, panels, groups } = take application
  var models = Map<Text, Figures>()
  for model, ratings in panels {
    models[model] = ratings.figures(site, office.safety_factors) else fail Mistake {
      message: "panel \"{model}\": a rating falls to 0 or below at these temperatures, so check its coefficients",
    }
  }

  wired = groups.map(entry => entry.group(models))
  Design(title, site, office, models, wired)
}

fn GroupEntry.group(self, models: Map<Text, Figures>) -> Group {
  claim if succeeds { result.is_made_of(models) }

  var chains = List<Chain>()
  for index, entry in @chains {
    var runs = List<Run>()
    for model, count in entry.panels {
      figures = models.get(model) else fail Mistake {
        message: "group \"{@name}\", chain {index + 1}: \"{model}\" isn't one of the panels",
      }

      runs.push(Run { model, figures, count })
    }

    chains.push(Chain { runs, copies: entry.copies, submitted: entry.submitted })
  }

  Group { name: @name, chains, submitted: @submitted }
}

fn mistake_at(error: json.Error, text: Str) -> Mistake {
  reason = "{error.reason}"
  var message = ""

  // Some reasons already give their line and column.
  if error.offset is some(offset) and not reason.contains("column") {
    message.add("line {scan.position(text, offset).line}: ")
  }

  if not error.path.is_empty() { message.add("{error.path}: ") }
  Mistake { message: message + reason }
}
