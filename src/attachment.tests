// These tests call the real Go code, in its sandbox.

const xml: [u8] = embed "../test/attachments/a.xml"
const gzipped: [u8] = embed "../test/attachments/a.xml.gz"
const zipped: [u8] = embed "../test/attachments/a.zip"
const zip64: [u8] = embed "../test/zip64/a.zip"  // It also has a comment.
const several: [u8] = embed "../test/attachments/several.zip"
const empty: [u8] = embed "../test/attachments/empty.zip"

fn unpack(file: [u8]) -> List<Document> { Attachment.unpack(file, Size.largest()) }

test "a report is the same however it's packed" {
  expected = [Document { name: "", content: xml }]
  expect unpack(each(xml, gzipped, zipped, zip64)) == expected
  expect unpack(concat([gzipped, "\r\n"])) == expected
}

test "nothing in an archive is left unread" {
  expect unpack(concat([gzipped, gzipped]))[0].content == concat([xml, xml])
  expect unpack(several).map(document => document.name) == ["a.xml", "torn.xml", "b.xml"]
  expect unpack(concat([gzipped, "more"])) fails glue.LibraryError { .. }
  expect unpack(empty) fails glue.LibraryError { message: "the zip is empty" }
}

test "a zip that's joined to another file is refused, since only part would be read" {
  joined = each(
    concat([several, zipped]),
    concat([zipped, zipped]),
    concat([zipped, gzipped]),
    concat([zip64, zip64]),
  )
  expect unpack(joined) fails glue.LibraryError { message: "the zip is joined to another file" }
  expect unpack(concat([zipped, "\r\n", [0, 0]])) == unpack(zipped)
}

test "an archive that's cut short or altered is refused" {
  archive = each(gzipped, zipped)
  expect unpack(archive[..archive.size - 1]) fails glue.LibraryError { .. }

  var altered = copy archive
  altered[100] ^= 1
  expect unpack(altered) fails glue.LibraryError { .. }
}

test "a damaged archive is read or refused, and never crashes the reader" (at: u16, byte: u8) {
  for archive in [gzipped, zipped, zip64] {
    var damaged = copy archive
    damaged[Int(at) % damaged.size] = byte
    _ = unpack(damaged) catch e { expect not e.message.is_empty() }
  }
}

test "the limit is on all that an archive holds" {
  (archive, size) =
    each((concat([gzipped, gzipped]), 2 * xml.size), (copy several, 2 * xml.size + 11))
  expect Attachment.unpack(archive, size) succeeds
  expect Attachment.unpack(archive, size - 1) fails glue.LibraryError { .. }
}
