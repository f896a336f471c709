import file_details
import system { FakeDisk }

with Fs, Disk, FileInfo, FileControl = FakeDisk.new()

fn create_files(names: [Str]) {
  io.make_folders("gen")
  for name in names { Fs.files["gen/{name}"] = [] }
}

// The files, and each problem's exit code and message.
fn Listing.as_shown(self) -> (List<Text>, List<(u8, Text)>) {
  (@files, @problems.map(problem => (problem.exit_code(), "{problem.message()}")))
}

test "files at any depth come in the byte order of their whole names" {
  names: List<Text> = [".meta/deep/id", "Z.h", "a-b/c", "a.txt", "a/b.txt", "a0.txt", "é"]
  create_files(names.reversed().map(name => name[..]))
  io.make_folders("gen/empty")
  expect list_files("gen") == Listing { files: names, problems: [] }
}

test "a name that isn't UTF-8 is ordered by its own bytes" {
  stray_byte = system.decode_file_name([0x80])
  create_files(["é", stray_byte, "z"])
  expect list_files("gen").files == ["z", stray_byte, "é"]
}

test "links and pipes are passed over, but each name of a hard link is listed" {
  create_files(["a/file"])
  Fs.files["outside/file"] = []
  file_details.make_symlink("a", "gen/to_folder")
  file_details.make_symlink("a/file", "gen/to_file")
  file_details.make_symlink("../outside", "gen/to_outside")
  file_details.make_symlink("missing", "gen/to_nothing")
  file_details.make_pipe("gen/pipe", 0o644)
  file_details.make_hard_link("gen/a/file", "gen/same")
  expect list_files("gen") == Listing { files: ["a/file", "same"], problems: [] }
}

test "a killed save's file is passed over, but not a name that's only like it" {
  leftover = ".a.af63dc4c8601ec8c.saving~"
  create_files([leftover, "sub/{leftover}", "x/{leftover}/a", ".a.saving~", ".partial-tree-of-a"])
  expect list_files("gen").files == [".a.saving~", ".partial-tree-of-a", "x/{leftover}/a"]
}

test "a folder that can't be listed is a problem, and the rest is still listed" {
  create_files(["a/closed/file", "a/open"])
  file_details.chmod("gen/a/closed", each(0o000, 0o300, 0o600))
  expect list_files("gen").as_shown() == (["a/open"], [(2, "a/closed: access is denied")])
}

test "a skip leaves out a file or a folder, and matches whole names" {
  create_files(["doc/a", "doc/more/b", "doc.txt", "docs/doc", "x/doc", "x/y"])
  folder = each("doc", "./doc", "doc/", "./doc/", "././doc//")
  file = each("x/y", "./x/y/", "x/./y", "x//y")
  expect list_files("gen", [folder, file])
    == Listing { files: ["doc.txt", "docs/doc", "x/doc"], problems: [] }
}

test "skips may overlap, in any order" {
  create_files(["doc/a", "doc/more/b", "kept"])
  paths = ["doc", "doc/more", "doc/more/b"]
  expect list_files("gen", [paths[each(0..3)], "doc", paths[each(0..3)]])
    == Listing { files: ["kept"], problems: [] }
}

test "a skipped folder isn't listed, so it needn't be readable" {
  create_files(["closed/file", "kept"])
  file_details.chmod("gen/closed", 0o000)
  expect list_files("gen", ["closed"]) == Listing { files: ["kept"], problems: [] }
}

test "a skip that could be a typo is a mistake, even inside another skip" {
  create_files(["doc/a", "kept"])
  file_details.make_symlink("doc", "gen/link")
  file_details.make_symlink("missing", "gen/doc/link")
  (path, reason) = each(
    ("/doc", "it has to be relative to FOLDER"),
    ("/here/gen/doc", "it has to be relative to FOLDER"),
    ("../gen/doc", "it can't have a .. part"),
    ("doc/../kept", "it can't have a .. part"),
    ("doc/..", "it can't have a .. part"),
    ("", "it names nothing below FOLDER"),
    (".", "it names nothing below FOLDER"),
    ("./", "it names nothing below FOLDER"),
    ("do", "it names nothing below FOLDER"),
    ("d*", "it names nothing below FOLDER"),
    ("gen/doc", "it names nothing below FOLDER"),
    ("doc/b", "it names nothing below FOLDER"),
    ("kept/a", "it names nothing below FOLDER"),
    ("link", "it's a link"),
    ("link/", "it's a link"),
    ("doc/link", "it's a link"),
    ("link/a", "it goes through a link"),
  )
  expect list_files("gen", ["doc", path]).as_shown() == ([], [(2, "--skip {path}: {reason}")])
}

test "a skip in the wrong case is a mistake, even on a disk that ignores case" {
  Fs.ignores_case = true
  create_files(["doc/a"])
  path = each("DOC", "DOC/a", "doc/A")
  expect list_files("gen", [path]).as_shown()
    == ([], [(2, "--skip {path}: it names nothing below FOLDER")])
}
