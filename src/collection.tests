// The sizes here are written out, so that they don't shrink with `containers.head_size`.
import system { FakeDisk }

with Fs, Disk, FileInfo, FileControl = FakeDisk.new()

fn inspected(name: Str, contents: [u8]) -> Source {
  Fs.write_file("docs/{name}", contents)
  inspect(io.Folder.open_to_read("docs"), name)
}

// Returns a header of about this many bytes.
fn recipients(size: Size) -> Text {
  "To: ann@example.com" + ",\r\n bobb@example.com".repeat(size / 20) + "\r\n"
}

const multipart = "Content-Type: multipart/mixed; boundary=x\r\n\r\n--x\r\n\r\nSECRET\r\n--x--"

test "a multipart message is recognized however long its headers are" {
  start = each("", "\u{feff}", "From ann Mon Mar 1 09:00:00 2027\r\n")
  headers = recipients(each(0, 5_000, 65_000, 65_500, 300_000))
  expect inspected("m.eml", "{start}{headers}{multipart}").is_container
}

test "a multipart message is recognized after 64,000 bytes of other text" {
  expect inspected("m.eml", "{"Exported mail.\n\n".repeat(4_000)}{multipart}").is_container
}

test "a long plain message isn't taken for a container" {
  message = "{recipients(each(0, 5_000, 65_000))}\r\n{"Hello\r\n".repeat(20_000)}"
  expect not inspected("m.eml", message.replace("\r\n", each("\r\n", "\n"))).is_container
}

test "a long file that isn't a message isn't taken for a container" {
  line = each("Dear Ann: hello\n", "09:00 started\n", "%PDF-1.7\n")
  expect not inspected("a.txt", line.repeat(10_000)).is_container
}

test "a file is known by all of its bytes, and not just by its head" {
  contents = "{"x".repeat(each(0, 65_535, 300_000))}end"
  expect inspected("a.txt", contents).digest == documents.digest_of(contents)
}

test "a message needn't be multipart to have its attachment inside it" {
  expect inspected("m.eml", "From: ann\nContent-Type: application/pdf\n\nU0VDUkVU").is_container
}

test "a PDF can have its attachment inside it" {
  expect inspected("a.pdf", "%PDF-1.7\n<</Type/EmbeddedFile>>stream\nSECRET").is_container
}
