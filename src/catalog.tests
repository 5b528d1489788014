import ./samples { file_entry, folder_entry, forged_catalog, link_entry, usual }

fn catalog_of(listed: [Entry]) -> Catalog {
  var catalog = Catalog(usual)
  for entry in listed { catalog.add(entry) }
  catalog
}

fn decoded(bytes: [u8]) -> Catalog {
  var at = 0
  Catalog.decode(count => {
    at += count
    copy (bytes.slice(at - count, at) else fail BadArchive.truncated)
  })
}

test "a catalog reads back" (top: Attributes, attributes: Attributes, size: Size) {
  var catalog = Catalog(top)
  for entry in [
    folder_entry("a"),
    file_entry("a/" + "z".repeat(255), size),
    link_entry("a.txt", "/".repeat(4095)),
    file_entry([0xff, '\n']),
  ] {
    catalog.add(Entry { ..entry, attributes })
  }

  expect decoded(catalog.encode()) == catalog
  expect catalog.items.map(item => Int(item.start)) == [0, 0, size, size]
}

test "an entry that couldn't be restored safely is refused, by either side" {
  cases: List<(Flaw, List<Entry>)> = [
    (:bad_name, [file_entry("")]),
    (:bad_name, [folder_entry(".")]),
    (:bad_name, [folder_entry("..")]),
    (:bad_name, [folder_entry("a"), file_entry("a/")]),
    (:bad_name, [folder_entry("a"), folder_entry("a/..")]),
    (:bad_name, [file_entry(['a', 0])]),
    (:long_name, [file_entry("a".repeat(256))]),
    (:reserved, [file_entry(".Partial-tree-of-a")]),
    (:bad_target, [link_entry("a", "")]),
    (:bad_target, [link_entry("a", ['b', 0])]),
    (:bad_target, [link_entry("a", "b".repeat(4096))]),
    (:repeated, [folder_entry("a"), folder_entry("a")]),
    (:repeated, [link_entry("a", "/x"), file_entry("b"), file_entry("a")]),
    (:no_folder, [file_entry("/a")]),
    (:no_folder, [file_entry("../a")]),
    (:no_folder, [file_entry("./a")]),
    (:no_folder, [file_entry("a/b")]),
    (:no_folder, [folder_entry("a"), file_entry("a//b")]),
    (:no_folder, [file_entry("a"), file_entry("a/b")]),
    (:no_folder, [link_entry("a", ".."), file_entry("a/b")]),
    (:out_of_order, [file_entry("a"), file_entry("B")]),
    (:out_of_order, [folder_entry("a"), file_entry("a.txt"), file_entry("a/b")]),
    (:too_large, [file_entry("a", 1 << 56), file_entry("b", 1)]),
  ]

  (flaw, listed) = cases[each(0..cases.size)]
  var found: Flaw? = none
  _ = catalog_of(listed) catch problem { found = problem }
  expect found == flaw
  expect decoded(forged_catalog(listed)) fails BadArchive(:damaged)
}

test "a forged size, kind, mode or time is refused before anything more is read" {
  var bytes = forged_catalog([link_entry("a", "b")])
  bytes[each(1, 9, 18, 18 + 2, 18 + 10, 18 + 14, 18 + 18, 18 + 22, 18 + 26)] = 8
  expect decoded(bytes) fails BadArchive(:damaged)
}

test "the layout hasn't changed" {
  time = u64(1_700_000_000).le_bytes()
  (one, two) = (u64(1).le_bytes(), u64(2).le_bytes())
  expect catalog_of([link_entry("a", "bc")]).encode()
    == concat([[0xed, 1], time, one, "l", [0xed, 1], time, two, one, "abc"])
}
