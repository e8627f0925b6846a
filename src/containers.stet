// Recognizes files that have their attachments inside them. Releasing such a file as it is would
// hand over an attachment that its own row withholds.
import ./names

// How much of a file's start to pass to `is_container`.
pub const head_size = 65_536

const extensions = "7z gz mbox msg ost pst rar tar tgz zip"

const signatures: List<List<u8>> = [
  ['P', 'K', 3, 4],            // zip
  ['7', 'z', 0xbc, 0xaf],      // 7z
  ['R', 'a', 'r', '!'],        // rar
  [0x1f, 0x8b],                // gzip
  ['B', 'Z', 'h'],             // bzip2
  [0xfd, '7', 'z', 'X', 'Z'],  // xz
  [0x28, 0xb5, 0x2f, 0xfd],    // zstd
  [0xd0, 0xcf, 0x11, 0xe0],    // an Outlook message
  ['!', 'B', 'D', 'N'],        // an Outlook mailbox
]

pub fn is_container(path: Str, head: [u8]) -> Bool {
  extension = names.extension(path)
  extensions.words().has(extension)
    or (extension == "bin" and starts_like_archive(head))
    or is_multipart_message(head)
    or has_unread_headers(head)
}

// Word and Excel files start in these ways too, so this only counts if the name says nothing.
fn starts_like_archive(head: [u8]) -> Bool {
  signatures.any(signature => head.starts_with(signature))
    or head.slice(257, 262) == "ustar".bytes  // tar
}

fn is_multipart_message(head: [u8]) -> Bool {
  text = head.lower_ascii()
  text.contains("multipart/") and text.contains("boundary")
}

// A message with thousands of recipients may only say that it's multipart after its head.
fn has_unread_headers(head: [u8]) -> Bool {
  head.size >= head_size
    and starts_like_message(head)
    and not (head.contains("\n\n") or head.contains("\n\r\n"))
}

const header_name = ascii_set_where(c => c is 'a'..='z' | 'A'..='Z' | '0'..='9' | '-')

fn starts_like_message(head: [u8]) -> Bool {
  text = head.strip_prefix("\u{feff}") else head
  first = text.first() else return false
  text.starts_with("From ") or (first.is_letter() and text.get(text.skip(0, header_name)) == ':')
}

expect is_container("mail/Offer.MSG", "") and is_container("all.zip", "")
expect is_container("1", "From: a\r\nContent-Type: Multipart/Mixed;\r\n Boundary=x\r\n\r\n")
expect not is_container("offer.eml", "From: a\r\nContent-Type: text/plain\r\n\r\nHello")
expect not is_container("offer.pdf", "%PDF-1.7")
