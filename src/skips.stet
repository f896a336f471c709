// What a --skip PATH leaves out, and whether it's a mistake.
import io

// Returns PATH as a listing would spell it, so ./doc/ becomes doc.
pub fn name_of(path: Str) -> Text {
  path.split('/').filter(part => part != "" and part != ".").join("/")
}

pub fn is_below(name: Str, folder: Str) -> Bool {
  name.size > folder.size and name.starts_with(folder) and name[folder.size] == '/'
}

// `skipped` has what `name_of` returned for each PATH.
pub fn leave_out(skipped: [Text], name: Str) -> Bool {
  skipped.any(skip => name == skip or is_below(name, skip))
}

// One of `paths` names `name`, or a folder above it.
pub spec fn covers(paths: [Text], name: Str) -> Bool {
  any path in paths {
    (name.bytes + ['/']).starts_with(name_of(path).bytes + ['/'])
  }
}

pub const names_nothing: Str = "it names nothing below FOLDER"

// Returns the reason, if PATH doesn't plainly name something below `top`.
pub fn mistake_in(top: io.Folder, path: Str) -> Text? {
  if path.starts_with("/") { return "it has to be relative to FOLDER" }
  if path.split('/').has("..") { return "it can't have a .. part" }

  name = name_of(path)
  if name == "" { return names_nothing }

  found = top.stat(name) catch e {
    return if e.reason is :link { "it goes through a link" } else { "{e.reason}" }
  }

  stat = found else return names_nothing
  if stat.kind is :link { "it's a link" } else { none }
}
