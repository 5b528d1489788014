// Reads INPUT, if it's a file or a stream.
part of main

// An open file or stream. With no `file`, it's standard input.
type Input { file: io.File?, reader: io.Reader }

fn Input.open(path: Path?) -> Input {
  file = if path is some(named) { io.open(named) } else { none }
  reader = reader_of(file)
  Input { file, reader }
}

fn reader_of(file: io.File?) -> io.Reader {
  if file is some(opened) { opened.reader() } else { io.stdin() }
}

// Returns the next `count` bytes, or fewer at the end of the input.
fn Input.read(edit self, count: Size) -> List<u8> {
  stop_if_canceled(@reader.name)
  _ = @reader.fill(count)
  @take_buffered(count)
}

fn Input.take_buffered(edit self, count: Size) -> List<u8> {
  bytes = copy @reader.buffered().first_items(count)
  @reader.skip(bytes.size)
  bytes
}

// How far an input has been read. A regular file was as `first` has it before the first read.
type Reading = unbegun | stream | regular(first: unix.Metadata) | ended

// Like `read`, but fails if a regular file changes between its first read and its last.
fn Input.read_one_version(edit self, edit reading: Reading, count: Size) -> List<u8> {
  stop_if_canceled(@reader.name)
  if reading is :unbegun {
    reading = if @details() is some(first) and first.kind is :file {
      :regular(first)
    } else {
      :stream
    }

    // A reader stops at the size that its file had when the reader was made.
    @reader = reader_of(@file)
  }

  if reading is :stream { return @read(count) }
  if reading is :regular(first) {
    // One more byte shows whether this is the last read.
    found = @reader.fill(count + 1) catch failure {
      @check_version(first)
      fail failure
    }

    @check_version(first)
    if found <= count { reading = :ended }
  }

  @take_buffered(count)
}

fn Input.check_version(self, first: unix.Metadata) {
  if @details() is some(now) and stamps.is_same_version(first, now) { return }
  fail io.Error { path: @reader.name, reason: :changed }
}

// Looks at the header, and leaves it to be read. Whoever reads it reports any damage.
fn Input.holds_folder(edit self) -> Bool {
  _ = @reader.fill(framing.header_size)
  header = framing.Header.decode(@reader.buffered()) catch _ { return false }
  header.version.subject is :folder
}

// Returns none if the system doesn't say what standard input is.
fn Input.details(self) -> unix.Metadata? {
  if @file is some(opened) { return file_details.metadata_of(opened) }
  file_details.metadata("/dev/stdin", follow: true)
}

fn Input.access(self) -> Access {
  details = @details() else return :pipe
  match details.kind {
    :pipe => :pipe
    :file => :file(details.user, Permissions.of(details))
    else => :device(details.user, Permissions.of(details))
  }
}
