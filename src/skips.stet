// What a --skip PATH leaves out, and whether it's a mistake.
import io
import ./problem { Cause }

// Returns PATH as a listing would spell it, so ./doc/ becomes doc.
pub fn name_of(path: Str) -> Text {
  path.split('/').filter(part => part != "" and part != ".").join("/")
}

pub fn is_below(name: Str, folder: Str) -> Bool {
  name.size > folder.size and name.starts_with(folder) and name[folder.size] == '/'
}

// `skipped` has what `name_of` returned for each PATH.
pub fn leave_out(skipped: [Text], name: Str) -> Bool {
  skipped.any(skip => name == skip or is_below(name, skip))
}

// One of `paths` names `name`, or a folder above it.
pub spec fn covers(paths: [Text], name: Str) -> Bool {
  any path in paths {
    (name.bytes + ['/']).starts_with(name_of(path).bytes + ['/'])
  }
}

// Says what's wrong, if PATH doesn't plainly name something below `top`.
pub fn mistake_in(top: io.Folder, path: Str) -> Cause? {
  if path.starts_with("/") { return :skip_is_absolute }
  if path.split('/').has("..") { return :skip_has_parent_part }

  name = name_of(path)
  if name == "" { return :skip_names_nothing }

  found = top.stat(name) catch e {
    return if e.reason is :link { :skip_goes_through_link } else { :file_error(e.reason) }
  }

  stat = found else return :skip_names_nothing
  if stat.kind is :link { :skip_is_link } else { none }
}
