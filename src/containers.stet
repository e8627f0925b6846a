// Recognizes files that have their attachments inside them. Releasing such a file as it is would
// hand over an attachment that its own row withholds.
// A file whose format can't be searched is taken to be one.
import ./names

const extensions = "7z gz mbox msg ost pst rar tar tgz zip"

const zipped_office = "docm docx odp ods odt pptx vsdx xlsb xlsm xlsx"
const zip_signature: List<u8> = ['P', 'K', 3, 4]

const old_office = "doc xls"
const ole_signature: List<u8> = [0xd0, 0xcf, 0x11, 0xe0]

const archive_signatures: List<List<u8>> = [
  zip_signature,
  ['7', 'z', 0xbc, 0xaf],      // 7z
  ['R', 'a', 'r', '!'],        // rar
  [0x1f, 0x8b],                // gzip
  ['B', 'Z', 'h'],             // bzip2
  [0xfd, '7', 'z', 'X', 'Z'],  // xz
  [0x28, 0xb5, 0x2f, 0xfd],    // zstd
  ole_signature,               // an Outlook message
  [0x78, 0x9f, 0x3e, 0x22],    // winmail.dat
  ['!', 'B', 'D', 'N'],        // an Outlook mailbox
]

const picture_signatures: List<List<u8>> = [
  [0x89, 'P', 'N', 'G'],
  [0xff, 0xd8, 0xff],  // JPEG
  ['G', 'I', 'F', '8'],
  ['I', 'I', '*', 0],  // TIFF
  ['M', 'M', 0, '*'],  // TIFF
]

type Format = text | utf16 | pdf | zipped_office | old_office | picture | archive

fn format_of(extension: Str, head: [u8]) -> Format {
  if extensions.words().has(extension) { return :archive }
  if head.starts_with(zip_signature) and zipped_office.words().has(extension) {
    return :zipped_office
  }

  if head.starts_with(ole_signature) and old_office.words().has(extension) { return :old_office }
  if archive_signatures.any(each => head.starts_with(each)) { return :archive }
  if picture_signatures.any(each => head.starts_with(each)) { return :picture }
  if head.starts_with("%PDF-") { return :pdf }
  if head.be16(0) is some(0xfffe | 0xfeff) { :utf16 } else { :text }
}

// A file is searched in windows, which overlap by more than any marker's length.
const window_size = 65_536
const overlap = 1_024

// Takes all of a file's bytes, in chunks of any size.
pub type Search {
  extension: Text,
  format: Format? = none,
  window: List<u8> = [],
  is_found: Bool = false,
}

pub fn Search.new(path: Str) -> Search { Search { extension: names.extension(path) } }

pub fn Search.add(edit self, chunk: [u8]) {
  if @is_found { return }
  @window.extend(chunk)
  if @window.size < window_size { return }
  @format = @format else format_of(@extension, @window)
  @is_found = @is_container()
  @window.remove_range(0, @window.size - overlap)
}

pub fn Search.is_container(self) -> Bool {
  @is_found or may_have_attachment(@format else format_of(@extension, @window), @window)
}

fn may_have_attachment(format: Format, window: [u8]) -> Bool {
  match format {
    :text => window.has(0) or has_encoded_file(window)  // With a NUL, it's some unknown format.
    :utf16 => has_encoded_file(window.filter(byte => byte != 0))
    :pdf => has_any(window, "/EmbeddedFile /FileAttachment")
    :zipped_office => window.contains("/embeddings/") or window.contains("Object ")
    :old_office => embedded_object_names.any(name => window.contains(name))
    :picture => false
    :archive => true
  }
}

fn has_any(window: [u8], markers: Str) -> Bool {
  markers.words().any(each => window.contains(each))
}

// How Word, Excel and Outlook name the parts that hold another file, in UTF-16.
const embedded_object_names: List<List<u8>> =
  "ObjInfo Ole10Native MBD __attach".words().map(name => to_utf16(name))

fn to_utf16(ascii: Str) -> List<u8> { ascii.bytes.flat_map(byte => [byte, 0]) }

// These are matched in lower case and with no spaces, since a header may be folded.
const encoded_file_markers = """
  content-type:multipart/ content-type:message/ content-type:application/ content-type:image/
  content-type:audio/ content-type:video/ content-disposition:attachment data:application/
  -----beginpgpmessage \\objdata
  """

fn has_encoded_file(window: [u8]) -> Bool {
  text = window.lower_ascii()
  (text.contains("multipart/") and text.contains("boundary"))
    or has_any(text.filter(byte => not byte.is_space()), encoded_file_markers)
    or text.split('\n').any(line => begins_uuencoding(line))
}

// Such a line is "begin 644 advice.doc".
fn begins_uuencoding(line: [u8]) -> Bool {
  rest = line.strip_prefix("begin ") else return false
  mode = rest.cut(' ').0
  3 <= mode.size <= 4 and mode.parse_digits(8) is not none
}
