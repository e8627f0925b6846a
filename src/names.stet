// The neutral names of pages, files and installments.
import ./numbering { Entry, Page }

// Whatever follows a name's last dot could be private, as in "Notes on J.Smith", so only these
// stay.
const known_extensions = """
  7z avi bmp csv doc docm docx dwg dxf eml flac gif gz heic htm html ics jpeg jpg json key log m4a
  mbox md mht mkv mov mp3 mp4 msg numbers odp ods odt ogg ost pages pdf png ppt pptx pst rar rtf svg
  tar tgz tif tiff tsv txt vcf vsd vsdx wav webm webp wmv wpd xls xlsb xlsm xlsx xml xps zip
  """

pub fn installment(number: Int) -> Text { "VOL{number.zero_pad(3)}" }

pub fn installment_number(name: Str) -> Int? { (try name.strip_prefix("VOL")).to_int() }

pub fn page(prefix: Str, number: Int) -> Text { "{prefix}-{number.zero_pad(7)}" }

pub fn extension(path: Str) -> Text {
  ending = (path.cut_last('.').1 else "").lower_ascii()
  if known_extensions.words().has(ending) { ending } else { "bin" }
}

// Returns an entry's path in its delivery. Each group has a folder, named after its first page.
pub fn delivered_path(prefix: Str, group_start: Page, entry: Entry) -> Text {
  ending = if entry.document.approved() is some(file) { extension(file.path) } else { "txt" }
  "{page(prefix, group_start)}/{page(prefix, entry.first_page)}.{ending}"
}

expect [1, 999, 1000].all(number => installment_number(installment(number)) == number)
expect page("ACME", 12) == "ACME-0000012"
expect page("ACME", 123_456_789) == "ACME-123456789"
expect extension("mail/Offer.v2.PDF") == "pdf"
expect ["Notes on J.Smith", "pdf", "a.pdf/notes", "a."].all(path => extension(path) == "bin")
