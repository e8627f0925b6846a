import ./samples { groups_of, source }

fn fingerprint(lines: [Text]) -> Digest { groups_of(lines)[0].fingerprint }

const message: List<Text> = ["M,,m,1,release,", "A,M,a,1,release,", "B,M,b,1,release,"]

test "each decision has its approved version and its pages" {
  groups = groups_of(["M,,m,2,release,", "A,M,a,3,redact,r", "B,M,b,40,withhold,"])
  expect groups[0].documents.map(each => each.approved()) == [source("m"), source("r"), none]
  expect groups[0].documents.map(each => each.delivered_pages()) == [2, 3, 1]
}

test "ids, file names and the order of attachments don't make a group different" {
  expect fingerprint(["3,1,b.pdf,1,release,", "2,1,a.pdf,1,release,", "1,,m.pdf,1,release,"])
    == fingerprint(message)
}

test "a missing, extra, changed or moved attachment makes a group different" {
  others: List<List<Text>> = [
    ["M,,m,1,release,", "A,M,a,1,release,"],
    message + ["C,M,b,1,release,"],
    ["M,,m,1,release,", "A,M,a,1,release,", "B,M,c,1,release,"],
    ["M,,m,1,release,", "A,M,a,1,release,", "B,A,b,1,release,"],
    ["M,A,m,1,release,", "A,,a,1,release,", "B,A,b,1,release,"],
  ]

  for other in others { expect fingerprint(other) != fingerprint(message) }
}

// Registers hold fingerprints. This one was worked out with sha256sum.
expect fingerprint(["M,,m,1,release,", "A,M,a,1,release,"])
  == "0aa8ca34d695390b9d18c68617fa9cc30a132423d19de8e1c7bb1de270cd7885"

// These were worked out in Python. If one changes, existing cases would send their groups again.
test "fingerprints stay as they were saved" {
  expect fingerprint(["M,,m,1,release,"])
    == "96df679751a3eaac0af01b26a2d04e1c65af772f1f34b47b4afdaa2132510bca"
  expect fingerprint(message) == "3728bce80349bb7d167f9ffdf4e499891403fa0822d420f2390f0a909a7f3602"
  expect fingerprint(message + ["C,M,b,1,release,", "D,A,d,3,redact,r", "E,A,e,2,withhold,"])
    == "8904a2714d2ddbb408593b9b3c24529e85de1468e25a66110d1874722a485e49"
}
