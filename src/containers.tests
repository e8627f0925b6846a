import ./samples { from_hex }

fn is_container(path: Str, contents: [u8]) -> Bool {
  var search = Search(path)
  search.add(contents)
  search.is_container()
}

expect is_container("mail/Offer.MSG", "") and is_container("all.zip", "")
expect is_container("1", "From: a\r\nContent-Type: Multipart/Mixed;\r\n Boundary=x\r\n\r\n")
expect not is_container("offer.eml", "From: a\r\nContent-Type: text/plain\r\n\r\nHello")
expect not is_container("offer.pdf", "%PDF-1.7")

test "an archive or an Outlook file is recognized by its extension" {
  extension = each("7z", "gz", "mbox", "msg", "ost", "pst", "rar", "tar", "tgz", "zip")
  expect is_container("a.{extension}", "")
}

test "an archive whose name says nothing is recognized by its first bytes" {
  head = each(
    "504b03041400",
    "377abcaf271c",
    "526172211a07",
    "1f8b0800",
    "425a6839",
    "fd377a585a00",
    "28b52ffd24",
    "d0cf11e0a1b11ae1",
    "789f3e22",
    "2142444e",
    "{"00".repeat(257)}757374617200",
  )

  expect is_container(each("0001", "0001.dat", "all.tar.bz2"), from_hex(head))
}

test "Word files and other files with unknown names aren't containers" {
  expect not is_container("a.docx", from_hex("504b03041400"))
  expect not is_container("a.doc", from_hex("d0cf11e0a1b11ae1"))
  expect not is_container("0001", each("", "PK", "%PDF-1.7"))
}

test "a marker is found wherever the chunks are cut" {
  before: Size = each(65_510..65_540)
  contents = "%PDF-{"\u{0}".repeat(before)}/EmbeddedFile{" ".repeat(70_000)}"
  var search = Search("a"), plain = Search("a")
  size: Size = each(3, 4_096, 65_536)
  for chunk in contents.bytes.chunks(size) { search.add(chunk) }
  for chunk in contents.replace("/", " ").bytes.chunks(size) { plain.add(chunk) }
  expect search.is_container() and not plain.is_container()
}
