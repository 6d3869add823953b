// Reports are mailed as gzip or zip attachments, which Go's library unpacks. attachment.go answers
// the port.
import glue

// The name is empty unless the document is one of several in a zip.
pub data Document { name: Text, content: List<u8> }

pub port Attachment {
  // Goes by the file's first bytes, and returns any other kind of file as it is. Fails if the
  // archive is damaged or empty, or if it unpacks to more than `max_bytes`.
  unpack(file: [u8], max_bytes: Size) readonly -> List<Document> fails glue.LibraryError
}
