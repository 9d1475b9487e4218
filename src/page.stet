// The layout of one page: a checksum, the next page's number, a size, and that many bytes.
import crc

pub const page_bytes = 4096
const header_bytes = 14
pub const payload_bytes = page_bytes - header_bytes

// A page's place in the file. No file is larger than 2^62 bytes.
pub type PageId = Int where 0 <= it < 1 << 50

// `next` continues a chain or the free list. Page 0 is in neither, so 0 stands for the end.
pub data Page { next: PageId = 0, payload: List<u8> = [] } where payload.size <= payload_bytes

// The store's files don't hold what was written to them.
pub data Damaged { detail: Text }

pub fn Page.encode(self, id: PageId) -> List<u8> {
  var body = List<u8>()
  body.put_le64(u64(@next))
  body.put_le16(u16(@payload.size))
  body.extend(@payload)
  body.grow_to(page_bytes - 4, 0)
  concat([checksum(id, body).le_bytes(), body])
}

pub fn Page.decode(id: PageId, image: [u8]) -> Page? {
  if image.size != page_bytes or image.le32(0) != checksum(id, image[4..]) { return none }
  next = try PageId.of(try image.le64(4))
  payload = try image.slice(header_bytes, header_bytes + Int(try image.le16(12)))
  Page { next, payload }
}

// It covers the page's number too, so that a page in the wrong place is noticed.
fn checksum(id: PageId, body: [u8]) -> u32 { crc.crc32c(crc.crc32c(0, u64(id).le_bytes()), body) }

test "a page reads back only if it's whole and in its place" (page: Page, at: u16, bit: u8) {
  var image = page.encode(7)
  expect Page.decode(7, image) == page
  expect Page.decode(8, image) is none
  image[Int(at) % page_bytes] ^= 1 << (bit % 8)
  expect Page.decode(7, image) is none
}
