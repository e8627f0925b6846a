// Recognizes files that have their attachments inside them. Releasing such a file as it is would
// hand over an attachment that its own row withholds.
import ./names

// How much of a file's start to pass to `is_container`. A message's headers come well within it.
pub const head_size = 65_536

const extensions = "7z gz mbox msg ost pst rar tar tgz zip"

pub fn is_container(path: Str, head: [u8]) -> Bool {
  extensions.words().has(names.extension(path)) or is_multipart_message(head)
}

fn is_multipart_message(head: [u8]) -> Bool {
  text = head.lower_ascii()
  text.contains("multipart/") and text.contains("boundary")
}

expect is_container("mail/Offer.MSG", "") and is_container("all.zip", "")
expect is_container("1", "From: a\r\nContent-Type: Multipart/Mixed;\r\n Boundary=x\r\n\r\n")
expect not is_container("offer.eml", "From: a\r\nContent-Type: text/plain\r\n\r\nHello")
expect not is_container("offer.pdf", "%PDF-1.7")
