// Helpers for the tests that run the real main on a simulated machine.
import file_details
import io
import unix
import server/scenarios { CommandResult, read_file_bytes, run_command }
import ./archive
import ./entries { Entry, PermissionBits }
import ./main { with_files }
import ./report { Report }
import ./samples { forged_catalog }

// This is long enough to repay the 56 bytes of headers.
pub const poem = "The rain in Spain\nstays mainly in the plain.\n".repeat(4)

// Runs a test's commands on a machine that has the files poem and poem.cmc.
pub fn with_tool(scene: fn()) {
  with_files([("poem", poem)], () => {
    expect run_command("compress poem poem.cmc -m 256K") == CommandResult {}
    scene()
  })
}

// Runs a test's commands on a machine that has the folder site, and site.cmc.
pub fn with_site(scene: fn()) {
  files: List<(Str, [u8])> = [
    ("site/a.txt", "beside the folder\n"),
    ("site/a/z.txt", "inside the folder\ninside the folder\n"),
    ("site/a/deep/empty", ""),
    ("site/.hidden", "x\n"),
    ("site/B é.txt", "café\n"),
    ("site/back\\slash", "odd"),
  ]
  with_files(files, () => {
    expect run_command("compress site site.cmc -m 1M") == CommandResult {}
    scene()
  })
}

pub fn bytes_of(name: Str) -> List<u8> { read_file_bytes(name) else panic("{name} is missing") }

pub fn details_of(name: Str) -> unix.Metadata {
  file_details.metadata("./{name}", follow: false) else panic("{name} is missing")
}

// The hidden names in the working folder, which are those of the temporary files.
pub fn drafts() -> List<Text> { io.list_names(".").filter(name => name.starts_with(".")) }

// How much has been written to them.
pub fn draft_size() -> Int { drafts().sum(name => details_of(name).size) }

pub fn refused(exit_code: Int, message: Str) -> CommandResult {
  CommandResult { exit_code, stderr: "cmc: {message}\n" }
}

pub fn give(name: Str, mode: PermissionBits, group: Int) {
  file_details.chown("./{name}", none, group)
  file_details.chmod("./{name}", mode)
}

// A folder's archive whose checksums are right, whatever its entries are.
pub fn forged(listed: [Entry], contents: [u8] = []) -> List<u8> {
  var packed = List<u8>(), rest = copy contents, report: Report? = none
  _ = archive.compress(
    300 << 10,
    edit report,
    _ => replace(edit rest, []),
    bytes => packed.extend(bytes),
    catalog: forged_catalog(listed),
  )
  packed
}
