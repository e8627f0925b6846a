import ./samples { groups_of, source }

fn laid_out(lines: [Text]) -> List<Item> { lay_out("P", numbering.number(8, groups_of(lines))) }

const two_groups: List<Text> = [
  "M,,m.eml,2,release,",
  "A,M,a.docx,3,redact,r.pdf",
  "B,A,b.xls,40,withhold,",
  "N,,n.secret,1,release,",
]

test "each group has a folder of files that are named by their first pages" {
  expect laid_out(two_groups)[..4] == [
    Item { path: "P-0000008/P-0000008.eml", contents: :copy_of(source("m.eml")) },
    Item { path: "P-0000008/P-0000010.pdf", contents: :copy_of(source("r.pdf")) },
    Item {
      path: "P-0000008/P-0000013.txt",
      contents: :written("P-0000013\n\nThis document has been withheld.\n"),
    },
    Item { path: "P-0000014/P-0000014.bin", contents: :copy_of(source("n.secret")) },
  ]
}

test "the index gives each document's pages, parent and treatment" {
  lines = [
    "first_page,last_page,pages,attached_to,treatment,file,sha256",
    "P-0000008,P-0000009,2,,released,P-0000008/P-0000008.eml,{source("m").digest}",
    "P-0000010,P-0000012,3,P-0000008,redacted,P-0000008/P-0000010.pdf,{source("r").digest}",
    "P-0000013,P-0000013,1,P-0000010,withheld,P-0000008/P-0000013.txt,",
    "P-0000014,P-0000014,1,,released,P-0000014/P-0000014.bin,{source("n").digest}",
  ]

  expect laid_out(two_groups)[4]
    == Item { path: "index.csv", contents: :written(lines.join("\r\n") + "\r\n") }
}

test "a delivery is the same whatever the ids and the originals that are kept back" {
  others: List<Text> = [
    "1,,m.eml,2,release,",
    "2,1,y.tif,3,redact,r.pdf",
    "3,2,z.doc,7,withhold,",
    "4,,n.secret,1,release,",
  ]

  expect laid_out(others) == laid_out(two_groups)
}
