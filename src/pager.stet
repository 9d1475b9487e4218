// Keeps records in a file of pages, and changes them all at once or not at all.
//
// A record takes a chain of pages, usually just one. A Pager is one transaction: it holds the
// store's lock, and its writes stay in memory until `commit`.
import bytes { Bytes }
import io
import ./journal { Journal }
import ./page { Damaged, Page, PageId, page_bytes, payload_bytes }

const magic = "bitext store 1\n"

// The contents of page 0, after `magic`.
data Header { page_count: PageId = 1, first_free: PageId = 0, root: PageId? = none }
Header is Bytes { is_saved = true }

pub type Access = read | write | create
pub type OpenError = no_store | already_exists

pub type Pager {
  folder: Path,
  lock: io.Lock,
  file: io.File?,  // A new store has none until its first journal is saved.
  access: Access,
  header: Header = Header {},
  old_page_count: PageId = 0,
  pending: Map<PageId, Page> = Map(),  // These are newer than the file's.
}

// Waits its turn, and finishes any change that was interrupted. Readers can share a turn.
pub fn open(folder: Path, access: Access) -> Pager {
  if access is :create { io.make_folders(folder) }
  var pager = lock_and_open(folder, access) catch io.Error { reason: :missing, .. } {
    fail OpenError.no_store
  }

  pager.recover()
  is_new = pager.pending.is_empty() and pager.file is none
  if access is :create {
    if not is_new { fail OpenError.already_exists }
    return pager
  }

  if is_new { fail OpenError.no_store }
  pager.header = decode_header(pager.page(0)) else fail Damaged { detail: "its format is unknown" }
  pager.old_page_count = pager.header.page_count
  pager
}

fn lock_and_open(folder: Path, access: Access) -> Pager {
  lock = io.lock("{folder}/", shared: access is :read)
  Pager { folder, lock, file: open_pages(folder, access), access }
}

fn open_pages(folder: Path, access: Access) -> io.File? {
  path: Path = "{folder}/pages"
  (if access is :read {
    io.open(path)
  } else {
    io.open_to_write(path, create: false)
  }) catch io.Error { reason: :missing, .. } {
    return none
  }
}

fn decode_header(page: Page) -> Header? {
  bytes.try_decode<Header>(try page.payload.strip_prefix(magic))
}

fn Pager.recover(edit self) {
  left = journal.load(@folder) else return
  if @access is :read {
    @pending = left.pages
  } else {
    io.sync(@folder)  // Its writer may have been killed before the journal's name was durable.
    @apply(left)
  }
}

// The page file is only made here, under a saved journal. So one that's found empty with no journal
// has been damaged, and isn't what an interrupted `create` left.
fn Pager.apply(edit self, saved: Journal) {
  file = @file.take() else io.open_to_write("{@folder}/pages")
  saved.apply(@folder, file)
  @file = file
}

// The one record that's found without a link from another.
pub fn Pager.root(self) -> PageId? { @header.root }

pub fn Pager.set_root(edit self, root: PageId?) { @header.root = root }

pub fn Pager.read(self, first: PageId) -> List<u8> {
  var record = List<u8>()
  @follow(first, (_, page) => record.extend(page.payload))
  record
}

// Stores a record, and returns its first page.
pub fn Pager.write(edit self, record: [u8]) -> PageId {
  require not record.is_empty()

  var next: PageId = 0
  for piece in reverse record.chunks(payload_bytes).list() {
    id = @allocate()
    @pending[id] = Page { next, payload: piece }
    next = id
  }

  next
}

// Removes a record, and keeps its pages for later ones.
pub fn Pager.free(edit self, first: PageId) {
  for id in @chain(first) {
    @pending[id] = Page { next: @header.first_free }
    @header.first_free = id
  }
}

pub fn Pager.commit(take self) {
  require @access is not :read

  // The page file isn't made or touched until the journal has been saved.
  claim before io.open_to_write(_, _, _) { io.save returned _ }
  claim before Journal.apply(_, _, _) { io.save returned _ }

  @pending[0] = Page { payload: concat([magic, bytes.encode(@header)]) }
  change = Journal { old_page_count: @old_page_count, pages: replace(edit @pending, Map()) }
  change.save(@folder)

  // The change has been made, so a failure from here on mustn't lead anyone to make it again.
  @apply(change) catch e {
    Log.line("bitext: the change is saved, but stays in the journal for now: {e}")
  }
}

// Checks that each page is free or in one of these records, and that none is used twice.
pub fn Pager.check_pages(self, records: [PageId]) {
  var used = @chain(@header.first_free)
  for first in records { used.append(@chain(first)) }
  if used.size != @header.page_count - 1 or Set.of(used).size != used.size {
    fail Damaged { detail: "a page is lost or is used twice" }
  }
}

fn Pager.allocate(edit self) -> PageId {
  if @header.first_free != 0 {
    next = @page(@header.first_free).next
    return replace(edit @header.first_free, next)
  }

  @header.page_count += 1
  @header.page_count - 1
}

fn Pager.chain(self, first: PageId) -> List<PageId> {
  var ids = List<PageId>()
  @follow(first, (id, _) => ids.push(id))
  ids
}

fn Pager.follow(self, first: PageId, visit: fn(PageId, Page)) {
  var id = first, count = 0
  while id != 0 {
    count += 1
    if count >= @header.page_count {
      fail Damaged { detail: "page {first} starts an endless chain" }
    }

    page = @page(id)
    visit(id, page)
    id = page.next
  }
}

fn Pager.page(self, id: PageId) -> Page {
  if id >= @header.page_count { fail Damaged { detail: "page {id} is past its end" } }
  if @pending.get(id) is some(page) { return page }
  image = @file?.read_exact(id * page_bytes, page_bytes)
    else fail Damaged { detail: "page {id} is missing" }
  Page.decode(id, image) else fail Damaged { detail: "page {id} fails its checksum" }
}
