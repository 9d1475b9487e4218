// Keeps records in a file of pages, and changes them all at once or not at all.
//
// A record takes a chain of pages, usually just one. A Pager is one transaction: it holds the
// store's lock, and its writes stay in memory until `commit`.
//
// A page's own checksum can't tell it from an older copy of itself. So whatever leads to a record
// or to a free page also has a checksum of what should be there.
import bytes { Bytes }
import crc
import io
import xxh
import ./journal { Journal }
import ./page { Damaged, Page, PageId, page_bytes, payload_bytes }
import ./releases { Release, Rules }

// The contents of page 0, after the magic. releases.stet says which fields each release wrote.
data Header {
  page_count: PageId = 1,
  first_free: PageId = 0,
  root: PageId? = none,
  free_checksum: u32? = none,  // Each free page's payload is the checksum of the next.
  root_checksum: u32? = none,
  commit_count: Size = 0,
  splitting_rules: Rules = :basic,
}

Header is Bytes { is_saved = true }

// Where a record starts. It lacks a checksum only in a store from the first release.
pub data Address { page: PageId, checksum: u32? }

pub type Access = read | write | create
pub type OpenError = no_store | already_exists

pub type Pager {
  folder: Path,
  lock: io.Lock,
  file: io.File?,  // A new store has none until its first journal is saved.
  access: Access,
  header: Header = Header {},
  old_page_count: PageId = 0,
  old_header: Page = Page {},
  pending: Map<PageId, Page> = Map(),  // These are newer than the file's.
}

// Waits its turn, and finishes any change that was interrupted. Readers can share a turn.
pub fn open(folder: Path, access: Access) -> Pager {
  if access is :create { io.make_folders(folder) }
  var pager = lock_and_open(folder, access) catch io.Error { reason: :missing, .. } {
    fail OpenError.no_store
  }

  pager.recover()
  is_new = pager.pending.is_empty() and pager.file is none
  if access is :create {
    if not is_new { fail OpenError.already_exists }
    pager.header.splitting_rules = releases.latest.rules
    return pager
  }

  if is_new { fail OpenError.no_store }
  pager.old_header = pager.page(0)
  pager.header = decode_header(pager.old_header)
    else fail Damaged { detail: "its format is unknown" }
  pager.old_page_count = pager.header.page_count
  if access is :write and pager.header.free_checksum is none {
    // The first release's free pages get their checksums by being freed again.
    pager.free(Address { page: replace(edit pager.header.first_free, 0), checksum: none })
  }

  pager
}

fn lock_and_open(folder: Path, access: Access) -> Pager {
  lock = io.lock("{folder}/", shared: access is :read)
  Pager { folder, lock, file: open_pages(folder, access), access }
}

fn open_pages(folder: Path, access: Access) -> io.File? {
  path: Path = "{folder}/pages"
  (if access is :read {
    io.open(path)
  } else {
    io.open_to_write(path, create: false)
  }) catch io.Error { reason: :missing, .. } {
    return none
  }
}

fn header_page(header: Header) -> Page {
  Page { payload: concat([releases.latest.magic, bytes.encode(header)]) }
}

fn decode_header(page: Page) -> Header? {
  for release in Release.all {
    body = page.payload.strip_prefix(release.magic) else continue
    return bytes.try_decode<Header>(body)
  }

  none
}

fn Pager.recover(edit self) {
  left = journal.load(@folder) else return
  @check_belongs(left)
  if @access is :read {
    @pending = left.pages
  } else {
    io.sync(@folder)  // Its writer may have been killed before the journal's name was durable.
    @apply(left)
  }
}

// A journal only completes the pages that it was made from. It would ruin any others, such as a
// backup that has been put back.
fn Pager.check_belongs(self, saved: Journal) {
  for id in (@file?.size() else 0) / page_bytes..saved.old_page_count {
    if not saved.pages.has(id) { fail Damaged { detail: "page {id} is missing" } }
  }

  // While a journal is being copied, the file's header may be torn or missing, and then can't say.
  image = @file?.read_exact(0, page_bytes) else return
  header = Page.decode(0, image) else return
  belongs = if saved.old_header is some(old_header) {
    header == old_header or header == saved.pages.get(0)
  } else {
    0 <= commit_count(saved.pages.get(0)) - commit_count(header) <= 1
  }

  if not belongs {
    fail Damaged { detail: "its journal doesn't belong to its pages" }
  }
}

fn commit_count(header: Page?) -> Size { decode_header(header else return 0)?.commit_count else 0 }

// The page file is only made here, under a saved journal. So one that's found empty with no journal
// has been damaged, and isn't what an interrupted `create` left.
fn Pager.apply(edit self, saved: Journal) {
  file = @file.take() else io.open_to_write("{@folder}/pages")
  saved.apply(@folder, file)
  @file = file
}

// The one record that's found without a link from another.
pub fn Pager.root(self) -> Address? {
  Address { page: try @header.root, checksum: @header.root_checksum }
}

pub fn Pager.set_root(edit self, root: Address?) {
  @header.root = root?.page
  @header.root_checksum = root?.checksum
}

pub fn Pager.splitting_rules(self) -> Rules { @header.splitting_rules }

pub fn Pager.read(self, address: Address) -> List<u8> {
  @record(address).pages.flat_map(page => page.payload)
}

pub fn Pager.write(edit self, record: [u8]) -> Address {
  require not record.is_empty()

  var next: PageId = 0
  for piece in reverse record.chunks(payload_bytes).list() {
    id = @allocate()
    @pending[id] = Page { next, payload: piece }
    next = id
  }

  Address { page: next, checksum: checksum(@chain(next).pages) }
}

// Removes a record, and keeps its pages for later ones.
pub fn Pager.free(edit self, address: Address) {
  for id in @record(address).ids {
    var page = Page { next: @header.first_free }
    page.payload.put_le32(@header.free_checksum else 0)
    @header.first_free = id
    @header.free_checksum = checksum([page])
    @pending[id] = page
  }
}

pub fn Pager.commit(take self) {
  require @access is not :read

  // The page file isn't made or touched until the journal has been saved.
  claim before io.open_to_write(_, _, _) { io.save(durable: true) returned _ }
  claim before io.File.write_at(_, _, _) { io.save(durable: true) returned _ }
  claim before io.File.resize(_, _) { io.save(durable: true) returned _ }
  claim before Journal.apply(_, _, _) { io.save(durable: true) returned _ }

  // A commit that's reported as done has saved its journal.
  claim if succeeds { io.save(durable: true) returned _ }

  @header.commit_count += 1
  @pending[0] = header_page(@header)
  change = Journal {
    old_page_count: @old_page_count,
    pages: replace(edit @pending, Map()),
    old_header: @old_header,
  }

  change.save(@folder)

  // The change has been made, so a failure from here on mustn't lead anyone to make it again.
  @apply(change) catch e {
    Log.line("bitext: the change is saved, but stays in the journal for now: {e}")
  }
}

// Checks that each page is free or in one of these records, and that none is used twice.
pub fn Pager.check_pages(self, records: [Address]) {
  free = @chain(@header.first_free)
  var expected = @header.free_checksum
  for page in free.pages {
    check_version([page], expected)
    expected = page.payload.le32(0)
  }

  used = free.ids + records.flat_map(address => @record(address).ids)
  if used.size != @header.page_count - 1 or Set.of(used).size != used.size {
    fail Damaged { detail: "a page is lost or is used twice" }
  }
}

fn Pager.allocate(edit self) -> PageId {
  if @header.first_free != 0 {
    page = @page(@header.first_free)
    check_version([page], @header.free_checksum)
    @header.free_checksum = page.payload.le32(0)
    return replace(edit @header.first_free, page.next)
  }

  @header.page_count += 1
  @header.page_count - 1
}

fn Pager.record(self, address: Address) -> Chain {
  chain = @chain(address.page)
  check_version(chain.pages, address.checksum)
  chain
}

fn check_version(pages: [Page], expected: u32?) {
  if expected is some(sum) and checksum(pages) != sum and second_release_checksum(pages) != sum {
    fail Damaged { detail: "its pages aren't all from the same version" }
  }
}

// Records hold each other's checksums. Nested CRCs let changes in two places cancel out, so this
// mustn't be one.
fn checksum(pages: [Page]) -> u32 {
  var hash = xxh.Xxh64.new()
  for page in pages {
    hash.add(u64(page.next).le_bytes())
    hash.add(page.payload)
  }

  u32.wrap(hash.digest())
}

// This stays in a link until what that leads to is written again.
fn second_release_checksum(pages: [Page]) -> u32 {
  var sum: u32 = 0
  for page in pages {
    sum = crc.crc32c(crc.crc32c(sum, u64(page.next).le_bytes()), page.payload)
  }

  sum
}

// The pages of a record or of the free list, and their numbers.
data Chain { ids: List<PageId> = [], pages: List<Page> = [] }

fn Pager.chain(self, first: PageId) -> Chain {
  var chain = Chain {}, id = first
  while id != 0 {
    if chain.ids.size + 1 >= @header.page_count {
      fail Damaged { detail: "page {first} starts an endless chain" }
    }

    page = @page(id)
    chain.ids.push(id)
    id = page.next
    chain.pages.push(page)
  }

  chain
}

fn Pager.page(self, id: PageId) -> Page {
  if id >= @header.page_count { fail Damaged { detail: "page {id} is past its end" } }
  if @pending.get(id) is some(page) { return page }
  image = @file?.read_exact(id * page_bytes, page_bytes)
    else fail Damaged { detail: "page {id} is missing" }
  Page.decode(id, image) else fail Damaged { detail: "page {id} fails its checksum" }
}
