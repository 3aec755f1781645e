// Saves the results as one folder, which appears whole or not at all.
import error
import file_trees
import io
import system
import ./export { File }

pub fn save(input: Path, folder: Path, files: [File], may_replace: Bool) {
  claim never uses files except [
    files.read,
    file_trees.save_tree_with,
    file_trees.TreeWriter.add_file,
  ]
  claim file_trees.save_tree_with.calls.size <= 1
  claim if succeeds { file_trees.save_tree_with returned _ }
  claim before file_trees.save_tree_with(to, _, _) {
    to == folder and any io.is_within(a, b) returned false { a == input and b == folder }
  }

  // A folder is only replaced on request, and if it was seen to hold just the results' names.
  claim before file_trees.save_tree_with(_, options, _) {
    if options.replace_target {
      may_replace and any io.list_names(listed) returned names {
        listed == folder
          and (every name in names {
            any file in files { file.name == name }
          })
          and every file in files { names.has(file.name) }
      }
    }
  }

  if io.is_within(input, folder) {
    fail error.other("the folder holds the price list; choose another folder")
  }

  names = io.list_names(folder) catch io.Error { reason: :missing, .. } { [] }

  // Replacing a folder removes all that's in it.
  for name in names {
    is_ours = files.any(file => file.name == name) and io.stat("{folder}/{name}")?.kind != :folder
    if not is_ours {
      fail error.other("the folder holds {name}, which isn't a result; choose another folder")
    }
  }

  // Results are only ever saved together, so one that's there without the rest may be anyone's
  // file.
  if not names.is_empty() and files.first_where(file => not names.has(file.name)) is some(missing) {
    fail error.other(
      "the folder holds {names[0]} but no {missing.name}, so it may not be a result; choose another folder"
    )
  }

  if not names.is_empty() and not may_replace {
    fail error.other("the folder holds earlier results; add --replace to replace them")
  }

  options = system.TreeOptions {
    max_total_bytes: Size.largest(),
    mode: 0o666,
    allow_empty_target: true,
    replace_target: not names.is_empty(),
  }

  file_trees.save_tree_with(folder, options, (edit tree) => {
    for file in files { tree.add_file(file.name, fill: add => add(file.contents)) }
  })
}
