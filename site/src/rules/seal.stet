// A seal goes in front of a link's text, and shows whether that has been cut short or changed. It's
// a mark, and then the text's size and checksum.
import codec
import crc

// No older link has this letter in either of its first two places. So if one of them is changed,
// the other still says that the link needs a seal.
const mark = "zz"
const seal_size = 10

pub fn is_marked(link: Str) -> Bool { link.bytes.get(0) == mark[0] or link.bytes.get(1) == mark[1] }

pub fn add(text: Str) -> Text {
  claim is_marked(result) and remove(result) == some(text.bytes)

  var figures = List<u8>()
  figures.put_be16(u16(text.size))
  figures.put_be32(crc.crc32(0, text))
  "{mark}{codec.base64_url(figures)}{text}"
}

// This is none if the seal doesn't fit the text.
pub fn remove(link: Str) -> [u8]? {
  if link.size < seal_size or not link.starts_with(mark) { return none }
  figures = try codec.from_base64(link.bytes[mark.size..seal_size])
  text = link.bytes[seal_size..]
  if try figures.be16(0) != text.size or try figures.be32(2) != crc.crc32(0, text) { return none }
  text
}

// One change leaves either the text as it was, or the checksum, which the text then doesn't fit.
pub proof fn shows_change(text: Str, changed: Str, at: Int) {
  require changed.size == add(text).size
  require every other in 0..changed.size { other == at or changed[other] == add(text)[other] }
  claim is_marked(changed)
  claim remove(changed) is none or remove(changed) == some(text.bytes)

  if seal_size <= at < changed.size {
    prove changed.bytes[seal_size..] == text.bytes.with_item_at(at - seal_size, changed[at])

    // This is why the checksum is a CRC, and not a hash, which could miss a change by chance.
    proof crc.crc32_shows_change(0, text.bytes, at - seal_size, changed[at])
  }
}
