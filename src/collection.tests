// The sizes here are written out, so that they don't shrink with `containers.window_size`.
import system { FakeDisk }
import ./samples { from_hex }

with Fs, Disk, FileInfo, FileControl = FakeDisk.new()

fn inspected(name: Str, contents: [u8]) -> Source {
  Fs.write_file("docs/{name}", contents)
  inspect(io.Folder.open_to_read("docs"), name)
}

// Returns a header of about this many bytes.
fn recipients(size: Size) -> Text {
  "To: ann@example.com" + ",\r\n bobb@example.com".repeat(size / 20) + "\r\n"
}

const multipart = "Content-Type: multipart/mixed; boundary=x\r\n\r\n--x\r\n\r\nSECRET\r\n--x--"

test "a multipart message is recognized however long its headers are" {
  start = each("", "\u{feff}", "From ann Mon Mar 1 09:00:00 2027\r\n")
  headers = recipients(each(0, 5_000, 65_000, 65_500, 300_000))
  expect inspected("m.eml", "{start}{headers}{multipart}").is_container
}

test "a multipart message is recognized after 64,000 bytes of other text" {
  expect inspected("m.eml", "{"Exported mail.\n\n".repeat(4_000)}{multipart}").is_container
}

test "a long plain message isn't taken for a container" {
  message = "{recipients(each(0, 5_000, 65_000))}\r\n{"Hello\r\n".repeat(20_000)}"
  expect not inspected("m.eml", message.replace("\r\n", each("\r\n", "\n"))).is_container
}

test "a long file that isn't a message isn't taken for a container" {
  line = each("Dear Ann: hello\n", "09:00 started\n", "%PDF-1.7\n")
  expect not inspected("a.txt", line.repeat(10_000)).is_container
}

test "a file is known by all of its bytes, and not just by its head" {
  contents = "{"x".repeat(each(0, 65_535, 300_000))}end"
  expect inspected("a.txt", contents).digest == documents.digest_of(contents)
}

test "a message needn't be multipart to have its attachment inside it" {
  expect inspected("m.eml", "From: ann\nContent-Type: application/pdf\n\nU0VDUkVU").is_container
}

test "a PDF can have its attachment inside it" {
  expect inspected("a.pdf", "%PDF-1.7\n<</Type/EmbeddedFile>>stream\nSECRET").is_container
}

fn utf16(ascii: Str) -> List<u8> {
  var wide = List<u8>()
  for byte in ascii.bytes { wide.extend([byte, 0]) }
  wide
}

// Returns a file's name, how it starts, and how it brings in an attachment.
fn carriers() -> List<(Text, List<u8>, List<u8>)> {
  (zip, ole) = (from_hex("504b03041400"), from_hex("d0cf11e0a1b11ae1"))
  mail = concat(["From: ann\r\n\r\n"])
  [
    ("Inbox", mail, concat([multipart])),
    ("m.eml", mail, concat(["Content-Type:\r\n\tMessage/RFC822"])),
    ("m.eml", mail, concat(["Content-Type: image/tiff"])),
    ("m.eml", mail, concat(["Content-Disposition: attachment; filename=a.txt"])),
    ("m.txt", mail, concat(["begin 644 advice.doc\r\n"])),
    ("m.eml", from_hex("fffe"), utf16(multipart)),
    ("a.rtf", concat([`{\rtf1`]), concat([`{\*\objdata 0105}`])),
    ("a.html", concat(["<html>"]), concat(["<a href='data:application/pdf;base64,U0VD'>"])),
    ("a.pdf", concat(["%PDF-1.7"]), concat(["<</Type /EmbeddedFile>>"])),
    ("a.docx", zip, concat(["word/embeddings/oleObject1.bin"])),
    ("a.odt", zip, concat(["Object 1/content.xml"])),
    ("a.doc", ole, utf16("\u{3}ObjInfo")),
    ("a.doc", ole, utf16("__attach_version1.0_#00000000")),
    ("a.xls", ole, utf16("MBD0004A1F2")),
  ]
}

test "an attachment is noticed wherever it is in a file" {
  all = carriers()
  (name, start, attachment) = all[each(0..all.size)]
  at: Size = each(100, 65_530, 65_535, 131_068, 262_140, 300_000)
  contents = concat([start, "\n".repeat(at - start.size), attachment, "\n".repeat(each(0, 70_000))])
  expect inspected(name, contents).is_container
}

test "a file whose bytes can't be searched is a container, whatever it's called" (rest: List<u8>) {
  // These start a cabinet, winmail.dat, a gzip file, a disk image, a zip and an Outlook message.
  for start in ["4d53434600", "789f3e220100", "1f8b08", "0000", "504b0304", "d0cf11e0a1b11ae1"] {
    for name in ["a", "a.dat", "a.eml", "a.pdf", "a.log", "a.png"] {
      expect inspected(name, from_hex(start) + rest).is_container
    }
  }
}

test "a searchable file with no attachment, or a picture, isn't a container" {
  for (name, start, _) in carriers() {
    expect not inspected(name, concat([start, "We begin 6 March.\n".repeat(9_000)])).is_container
  }

  for start in ["89504e470d0a1a0a", "ffd8ffe000", "47494638396100", "49492a00", "4d4d002a"] {
    expect not inspected("scan", from_hex(start)).is_container
  }
}
