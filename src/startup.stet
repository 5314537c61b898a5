// Decides whether a run starts afresh, or carries on from the mapping in its folder.
import ./app { App }
import ./draft { Draft }
import ./output
import ./resume
import ./value { Group }

pub data StartFailure { message: Text }

// A mapping that can't be used stops the program, since the next write would erase it.
pub fn app_for(take samples: List<Group>, folder: Path) -> App {
  path = output.File.mapping.path(folder).display()
  found = output.saved_mapping(folder) catch e {
    fail StartFailure { message: "can't read {path}: {e}" }
  }

  some(saved) = found else return App.new(Draft.new(samples))
  if saved.steps.is_empty() { return App.new(Draft.new(samples)) }

  resumed = resume.draft(samples, saved) catch e {
    fail StartFailure {
      message: "{path} doesn't fit these samples ({e.reason}), so choose another folder with --out",
    }
  }

  var app = App.new(resumed)
  app.notice = "Carrying on from {saved.steps.size.with_noun("move", "moves")} in {path}."
  app
}
