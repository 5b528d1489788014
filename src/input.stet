// Reads INPUT, if it's a file or a stream.
part of main

// An open file or stream. With no `path` or `file`, it's standard input.
type Input { path: Path?, file: io.File?, reader: io.Reader, watching: Watching }

// A watch only lasts from a regular file's first read to its last.
type Watching = off | due | on(Watch) | ended

// An archive isn't watched, since it has checksums.
fn Input.open(path: Path?) -> Input {
  file = if path is some(named) { io.open(named) } else { none }
  reader = reader_of(file)
  Input { path, file, reader, watching: :off }
}

// If it's a regular file, reading it fails once it has changed.
fn Input.open_watched(path: Path?) -> Input {
  var input = Input.open(path)
  input.watching = :due
  input
}

fn reader_of(file: io.File?) -> io.Reader {
  if file is some(opened) { opened.reader() } else { io.stdin() }
}

// Returns the next `count` bytes, or fewer at the end of the input.
fn Input.read(edit self, count: Size) -> List<u8> {
  stop_if_canceled(@reader.name)
  if @watching is :due { @begin_watch() }
  match @watching {
    :off | :due => _ = @reader.fill(count)
    :on(watch) => @fill_watched(watch, count)
    :ended => {}
  }

  bytes = copy @reader.buffered().first_items(count)
  @reader.skip(bytes.size)
  bytes
}

fn Input.begin_watch(edit self) {
  @watching = if @details() is some(first) and first.kind is :file {
    :on(Watch.of(first))
  } else {
    :off
  }

  // A reader stops at the size that its file had when the reader was made.
  @reader = reader_of(@file)
}

fn Input.fill_watched(edit self, watch: Watch, count: Size) {
  // One more byte shows whether this is the last read.
  found = @reader.fill(count + 1) catch failure {
    // The reader calls a file that has shrunk busy.
    watch.check(@reader.name, @details())
    fail failure
  }

  watch.check(@reader.name, @details())
  if found <= count { @watching = :ended }
}

// Looks at the header, and leaves it to be read. Whoever reads it reports any damage.
fn Input.holds_folder(edit self) -> Bool {
  _ = @reader.fill(framing.header_size)
  header = framing.Header.decode(@reader.buffered()) catch _ { return false }
  header.version.subject is :folder
}

// Returns none if the system doesn't say what standard input is.
fn Input.details(self) -> unix.Metadata? {
  if @file is some(opened) { return file_details.metadata_of(opened) }
  file_details.metadata("/dev/stdin", follow: true)
}

fn Input.source(self) -> Source { Source { path: @path, access: @access() } }

fn Input.access(self) -> Access {
  details = @details() else return :pipe
  match details.kind {
    :pipe => :pipe
    :file => :file(details.user, Permissions.of(details))
    else => :device(details.user, Permissions.of(details))
  }
}
