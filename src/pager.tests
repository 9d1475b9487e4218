import system { FakeDisk }

with Fs, Disk, FileInfo, FileControl = FakeDisk.new()

fn put(access: Access, record: Str) {
  var pager = open("store", access)
  if pager.root() is some(root) { pager.free(root) }
  first = pager.write(record)
  pager.set_root(first)
  pager.commit()
}

fn get() -> Text {
  pager = open("store", :read)
  root = pager.root() else panic("`put` always sets a root")
  pager.check_pages([root])
  pager.read(root).utf8_lossy()
}

test "a record of any size reads back" {
  record = "x".repeat(each(1, payload_bytes, payload_bytes + 1, 5 * payload_bytes))
  put(:create, record)
  expect get() == record
}

test "a store is created once, and only on purpose" {
  expect get() fails OpenError.no_store
  expect put(:write, "a") fails OpenError.no_store
  put(:create, "a")
  expect put(:create, "b") fails OpenError.already_exists
  expect get() == "a"
}

test "each release wrote the magic and the rules that releases.stet gives" {
  release = each(Release.all)
  page = Page.decode(0, releases.pages_from(release)[..page_bytes]) else panic("page 0 is whole")
  expect page.payload.starts_with(release.magic)
  expect decode_header(page)?.splitting_rules == release.rules
}

test "freed pages are used again" {
  put(:create, "a".repeat(9000))
  for record in ["b", "c".repeat(9000), "d"] { put(:write, record) }
  expect io.read("store/pages").size == 4 * page_bytes
}

test "a power cut leaves the old record or the new one" {
  (before, after) = ("old".repeat(2000), "new".repeat(5000))
  put(:create, before)
  Disk.garbles_torn_writes = true
  Disk.power_loss_after = each(0..20)
  var is_done = true
  put(:write, after) catch _ { is_done = false }
  Disk.restart(each(0..8))
  Disk.power_loss_after = -1

  found = get()
  expect found == after or (found == before and not is_done)
  _ = open("store", :write)
  expect get() == found and not io.exists("store/journal")
}

test "a change whose pages can't be copied yet is still made" {
  put(:create, "old")
  Fs.max_file_size = 2 * page_bytes
  record = "n".repeat(payload_bytes + 1)
  put(:write, record)
  expect get() == record and io.exists("store/journal")
}

test "a new store is there once its journal is, even with no page file" {
  io.make_folders("store")
  Journal { old_page_count: 0, pages: Map.of_pairs([(0, header_page(Header {}))]) }.save("store")
  expect open("store", each(Access.read, Access.write)).root() is none
  expect put(:create, "a") fails OpenError.already_exists
}

test "a damaged journal is reported, and isn't applied" {
  put(:create, "a")
  pages = io.read("store/pages")
  record = Page { payload: "b" }
  header = header_page(Header {
    page_count: 2,
    root: 1,
    root_checksum: checksum([record]),
    commit_count: 2,
  })

  Journal { old_page_count: 2, pages: Map.of_pairs([(0, header), (1, record)]) }.save("store")
  expect get() == "b"

  var saved = io.read("store/journal")
  saved[each(0..saved.size)] ^= 1
  io.save("store/journal", saved)
  expect get() fails Damaged { .. }
  expect put(:write, "c") fails Damaged { .. }
  expect io.read("store/pages") == pages
}

test "any mix of older and newer pages is reported, and never read" {
  records = ["a".repeat(9000), "b".repeat(9000), "c", "d".repeat(5000), "d".repeat(4999) + "e"]
  var files = List<List<u8>>()
  for at, record in records {
    put(if at == 0 { :create } else { :write }, record)
    files.push(io.read("store/pages"))
  }

  (base, other, taken) = (each(0..records.size), each(0..records.size), each(0..8))
  var mixed = copy files[base][..page_bytes]
  for id in 1..4 {
    source = if ((taken >> (id - 1)) & 1) == 1 { other } else { base }
    mixed.extend(files[source][id * page_bytes..(id + 1) * page_bytes])
  }

  io.save("store/pages", mixed)
  if mixed == files[base] {
    expect get() == records[base]
  } else {
    expect get() fails Damaged { .. }
    expect put(:write, records[0]) fails Damaged { .. }  // This needs every free page.
  }
}

// Saves the journal again as an earlier release would have.
fn make_journal_old_style() {
  left = journal.load("store") else panic("a change has left its journal")
  Journal { ..left, old_header: none }.save("store")
}

test "a journal from before the latest change is reported, and isn't applied" {
  put(:create, "first")
  Fs.max_file_size = 2 * page_bytes
  put(:write, "older".repeat(1000))
  older = io.read("store/journal")
  Fs.max_file_size = 3 * page_bytes
  put(:write, "newer")
  pages = io.read("store/pages")

  io.save("store/journal", older)
  if each(false, true) { make_journal_old_style() }
  expect get() fails Damaged { .. }
  expect put(:write, "c") fails Damaged { .. }
  expect io.read("store/pages") == pages
}

test "a backup that's put back under a later journal isn't written over" {
  put(:create, "backed up")
  backup = io.read("store/pages")
  put(:write, "later")
  Fs.max_file_size = 2 * page_bytes
  put(:write, "latest".repeat(1000))
  Fs.max_file_size = 3 * page_bytes

  io.save("store/pages", backup)
  if each(false, true) { make_journal_old_style() }
  expect put(:write, "c") fails Damaged { .. }
  io.remove("store/journal")
  expect get() == "backed up"
}

// A store's page file, or none if it has gone.
fn set_pages(pages: [u8]?) {
  if pages is some(image) { io.save("store/pages", image) } else { io.remove("store/pages") }
}

// One change: the page file as it was before and after, and the journal that a kill would leave.
data Step { before: List<u8>, journal: List<u8>, after: List<u8>, record: Text }

fn step_from(before: [u8], record: Str) -> Step {
  set_pages(if before.is_empty() { none } else { before })
  var pager = open("store", if before.is_empty() { :create } else { :write })
  if pager.root() is some(root) { pager.free(root) }
  first = pager.write(record)
  pager.set_root(first)
  Disk.resize.answer_next(:failed(:full))
  pager.commit()

  left = io.read("store/journal")
  _ = open("store", :write)
  Step { before, journal: left, after: io.read("store/pages"), record }
}

test "a journal finishes its own change, and never touches other pages" {
  // Two stores, and one of them goes two ways from a backup.
  var steps: List<Step> = [step_from([], "other"), step_from([], "a".repeat(9000))]
  for (from, record) in [(1, "b"), (1, "fork"), (2, "c"), (3, "d".repeat(13_000)), (4, "e")] {
    steps.push(step_from(steps[from].after, record))
  }

  step = steps[each(0..steps.size)]
  whole = steps[each(0..steps.size)].after
  pages = whole.slice(0, [whole.size, page_bytes, 0, -1][each(0..4)])
  set_pages(pages)
  io.save("store/journal", step.journal)

  is_refused = {
    _ = open("store", each(Access.read, Access.write))
    false
  } catch Damaged { .. } {
    true
  }

  if is_refused {
    expect pages != step.before and pages != step.after
    expect io.read("store/journal") == step.journal
    expect if pages is some(image) {
      io.read("store/pages") == image
    } else {
      not io.exists("store/pages")
    }
  } else {
    expect get() == step.record
    expect step.before.starts_with(pages else []) or step.after.starts_with(pages else [])
  }
}

test "a lost page, a shared one and an endless chain are reported" {
  var pager = open("store", :create)
  (a, b) = (pager.write("a"), pager.write("b"))
  expect pager.check_pages([a, b]) succeeds
  expect pager.check_pages([a]) fails Damaged { .. }
  expect pager.check_pages([a, a]) fails Damaged { .. }
  pager.pending[a.page] = Page { next: a.page }
  expect pager.read(a) fails Damaged { .. }
}
