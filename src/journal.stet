// The page journal: the new contents of every page that a change writes.
//
// A change is committed at the moment that its journal gets its name, which happens only once the
// journal is whole. Its pages are then copied into place, and it's removed. If that's cut short,
// readers look in the journal first, and the next writer copies it again.
import bytes { Bytes }
import crc
import io
import ./page { Damaged, Page, PageId, page_bytes }

// `old_page_count` is the size of the page file before the change. Every later page is in `pages`.
// `old_header` is what page 0 held then. It's blank for a new store, and releases before the
// third left it out.
pub data Journal { old_page_count: PageId, pages: Map<PageId, Page>, old_header: Page? = none }
Journal is Bytes { is_saved = true }

pub fn Journal.save(self, folder: Path) {
  var saved = bytes.encode(self)
  saved.put_le32(crc.crc32c(0, saved))
  io.save("{folder}/journal", saved)
}

// Returns the journal that an interrupted run left behind, if there is one.
pub fn load(folder: Path) -> Journal? {
  saved = io.read("{folder}/journal") catch io.Error { reason: :missing, .. } { return none }
  decode(saved) else fail Damaged { detail: "its journal can't be read" }
}

fn decode(saved: [u8]) -> Journal? {
  body = try saved.slice(0, saved.size - 4)
  if saved.le32(body.size) != crc.crc32c(0, body) { return none }
  bytes.try_decode<Journal>(body)
}

// Copies a saved journal into the page file, and removes it. It's safe to start this again.
pub fn Journal.apply(self, folder: Path, file: io.File) {
  // The journal is removed only after the page file has been synced, and no page is written later.
  claim before io.remove(_, _) { io.File.sync returned _ }
  claim before io.File.write_at(_, _, _) { io.File.sync never called }

  // After a failed sync, blocks that were new to the file may never be saved, unless they're cut
  // off.
  file.resize(@old_page_count * page_bytes)
  for id, page in @pages { file.write_at(id * page_bytes, page.encode(id)) }
  file.sync()
  io.remove("{folder}/journal")
}
