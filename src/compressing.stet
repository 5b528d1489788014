// The compress command. It has a function for a file and one for a folder, and the same again with
// --remove, so that each shows the checks that it makes.
part of main

fn compress(options: Compress) {
  claim if not options.remove { Original.remove never called }
  claim if succeeds and options.remove { Original.remove returned _ }

  var packer = Packer {
    memory: options.memory.size,
    report: if options.report { Report() } else { none },
  }

  output = Output { path: options.output.path(), force: options.force }
  if options.remove {
    original = Original.of(options.input.path(), output.path)
    if is_folder(original.path) {
      compress_and_remove_folder(original, output, edit packer)
    } else {
      compress_and_remove_file(original, output, edit packer)
    }
  } else if options.input.path() is some(path) and is_folder(path) {
    compress_folder(path, output, edit packer)
  } else {
    compress_file(options.input.path(), output, edit packer)
  }

  if packer.report is some(report) {
    io.print_error(report.text(packer.sizes.file, packer.sizes.archive))
  }
}

fn is_folder(path: Path) -> Bool { io.stat(path)?.kind is some(:folder) }

fn compress_file(path: Path?, output: Output, edit packer: Packer) {
  var input = Input.open_watched(path)
  write_output(input.source(), output, write => packer.pack(count => input.read(count), write))
}

fn compress_and_remove_file(original: Original, output: Output, edit packer: Packer) {
  var input = Input.open_watched(original.path)
  save_output(input.source(), output, write => {
    packer.pack(count => {
      block = input.read(count)
      original.check(input.file else panic("it was opened by its name"))
      block
    }, write)
  })

  original.remove(none)
}

fn compress_folder(path: Path, output: Output, edit packer: Packer) {
  old_output = check_outside(path, output)
  top = io.Folder.open_to_read(path)
  first = first_look(top, old_output)
  write_output(first.survey.source(path), output, write => {
    packer.pack_folder(
      top,
      first.survey,
      write,
      is_untouched: (_, _) => true,
      look_again: () => last_look(top, old_output, first),
    )
  })
}

fn compress_and_remove_folder(original: Original, output: Output, edit packer: Packer) {
  old_output = check_outside(original.path, output)
  top = io.Folder.open_to_edit(original.path)
  inventory = Inventory.of(top, old_output)
  save_output(inventory.survey.source(original.path), output, write => {
    packer.pack_folder(
      top,
      inventory.survey,
      write,
      is_untouched: (path, details) => inventory.stamps[path].matches(details),
      look_again: () => {
        inventory.check(top, old_output)
        original.check(top)
      },
    )
  })

  original.remove(Tree { top: take top, inventory })
}

// Makes one archive, and keeps what's needed to report on it.
type Packer {
  memory: Memory,
  report: Report?,
  sizes: archive.Sizes = archive.Sizes { file: 0, archive: 0 },
}

fn Packer.pack<E>(
  edit self,
  read: fn(Size) -> List<u8> fails E,
  write: fn([u8]) fails E,
  catalog: [u8]? = none,
) {
  @sizes = archive.compress(@memory, edit @report, read, write, catalog: catalog)
}

fn Packer.pack_folder<E>(
  edit self,
  top: io.Folder,
  survey: Survey,
  write: fn([u8]) fails io.Error,
  is_untouched: fn(Str, unix.Metadata) -> Bool,
  look_again: fn() fails E,
) {
  var contents = Contents {}
  @pack(count => {
    block = contents.read(top, survey, count, is_untouched)

    // This comes before the archive's end, so that a failed run's stream doesn't have one.
    if block.is_empty() { look_again() }
    block
  }, write, survey.catalog.encode())
}
