// Looks at a folder for --remove. It skips nothing, and allows no change at all.
part of main

// All that's going to be removed from a folder.
type Inventory {
  survey: Survey,
  stamps: Map<Text, Stamp> = Map(),       // Each entry's, in the catalog's order.
  first_names: Map<Stamp, Text> = Map(),  // The first path of each hard-linked file.
}

const skips_nothing = "--remove skips nothing"

// Fails if there's anything that couldn't be archived, or couldn't be removed.
fn Inventory.of(top: io.Folder, output: unix.Metadata?) -> Inventory {
  var inventory = Inventory { survey: Survey(top) }
  walk(top, path => {
    details = inventory.survey.add(top, path, output)
      else fail BadEntry { remark: "it isn't a file, a folder or a link, and {skips_nothing}" }
    check_entry_removable(top, path, details)
    inventory.add_stamp(path, details)
    if details.kind is :folder { paths_in(top, path) } else { [] }
  })

  inventory
}

fn check_entry_removable(top: io.Folder, path: Str, details: unix.Metadata) {
  obstacle = top.with_parent(path, (folder, name) => {
    obstacle_to_removing(folder.handle, system.raw_name_bytes(name), details)
  })

  if obstacle is some(remark) { fail BadEntry { remark } }
}

fn Inventory.add_stamp(edit self, path: Str, details: unix.Metadata) {
  stamp = Stamp.of(details)
  @stamps[path] = stamp
  if details.kind is not :folder and details.links > 1 {
    _ = @first_names.get_or_insert(stamp, path)
  }
}

// Looks at the folder again. It also fails for an entry that's new, or that has another stamp.
fn Inventory.check(self, top: io.Folder, output: unix.Metadata?) {
  later = Inventory.of(top, output)
  var problems = List<Text>()
  for path, stamp in later.stamps {
    if @stamps.get(path) is some(earlier) {
      if stamp != earlier { problems.push("{top.error(path, :changed)}") }
    } else {
      problems.push(about(top, path, "it appeared during the run, and {skips_nothing}"))
    }
  }

  if not problems.is_empty() { fail BadInput { problems } }
  @survey.compare(top, later.survey)
}
