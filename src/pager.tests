import system { FakeDisk }

with Fs, Disk, FileInfo, FileControl = FakeDisk.new()

fn put(access: Access, record: Str) {
  var pager = open("store", access)
  if pager.root() is some(root) { pager.free(root) }
  first = pager.write(record)
  pager.set_root(first)
  pager.commit()
}

fn get() -> Text {
  pager = open("store", :read)
  root = pager.root() else panic("`put` always sets a root")
  pager.check_pages([root])
  pager.read(root).utf8_lossy()
}

test "a record of any size reads back" {
  record = "x".repeat(each(1, payload_bytes, payload_bytes + 1, 5 * payload_bytes))
  put(:create, record)
  expect get() == record
}

test "a store is created once, and only on purpose" {
  expect get() fails OpenError.no_store
  expect put(:write, "a") fails OpenError.no_store
  put(:create, "a")
  expect put(:create, "b") fails OpenError.already_exists
  expect get() == "a"
}

test "freed pages are used again" {
  put(:create, "a".repeat(9000))
  for record in ["b", "c".repeat(9000), "d"] { put(:write, record) }
  expect io.read("store/pages").size == 4 * page_bytes
}

test "a power cut leaves the old record or the new one" {
  (before, after) = ("old".repeat(2000), "new".repeat(5000))
  put(:create, before)
  Disk.garbles_torn_writes = true
  Disk.power_loss_after = each(0..20)
  var is_done = true
  put(:write, after) catch _ { is_done = false }
  Disk.restart(each(0..8))
  Disk.power_loss_after = -1

  found = get()
  expect found == after or (found == before and not is_done)
  _ = open("store", :write)
  expect get() == found and not io.exists("store/journal")
}

test "a change whose pages can't be copied yet is still made" {
  put(:create, "old")
  Fs.max_file_size = 2 * page_bytes
  record = "n".repeat(payload_bytes + 1)
  put(:write, record)
  expect get() == record and io.exists("store/journal")
}

test "a new store is there once its journal is, even with no page file" {
  io.make_folders("store")
  Journal { old_page_count: 0, pages: Map.of_pairs([(0, header_page(Header {}))]) }.save("store")
  expect open("store", each(Access.read, Access.write)).root() is none
  expect put(:create, "a") fails OpenError.already_exists
}

test "a damaged journal is reported, and isn't applied" {
  put(:create, "a")
  pages = io.read("store/pages")
  record = Page { payload: "b" }
  header = header_page(Header {
    page_count: 2,
    root: 1,
    root_checksum: checksum([record]),
    commit_count: 2,
  })

  Journal { old_page_count: 2, pages: Map.of_pairs([(0, header), (1, record)]) }.save("store")
  expect get() == "b"

  var saved = io.read("store/journal")
  saved[each(0..saved.size)] ^= 1
  io.save("store/journal", saved)
  expect get() fails Damaged { .. }
  expect put(:write, "c") fails Damaged { .. }
  expect io.read("store/pages") == pages
}

test "any mix of older and newer pages is reported, and never read" {
  records = ["a".repeat(9000), "b".repeat(9000), "c", "d".repeat(5000), "d".repeat(4999) + "e"]
  var files = List<List<u8>>()
  for at, record in records {
    put(if at == 0 { :create } else { :write }, record)
    files.push(io.read("store/pages"))
  }

  (base, other, taken) = (each(0..records.size), each(0..records.size), each(0..8))
  var mixed = copy files[base][..page_bytes]
  for id in 1..4 {
    source = if ((taken >> (id - 1)) & 1) == 1 { other } else { base }
    mixed.extend(files[source][id * page_bytes..(id + 1) * page_bytes])
  }

  io.save("store/pages", mixed)
  if mixed == files[base] {
    expect get() == records[base]
  } else {
    expect get() fails Damaged { .. }
    expect put(:write, records[0]) fails Damaged { .. }  // This needs every free page.
  }
}

test "a journal from before the latest change is reported, and isn't applied" {
  put(:create, "first")
  Fs.max_file_size = 2 * page_bytes
  put(:write, "older".repeat(1000))
  older = io.read("store/journal")
  Fs.max_file_size = 3 * page_bytes
  put(:write, "newer")
  pages = io.read("store/pages")

  io.save("store/journal", older)
  expect get() fails Damaged { .. }
  expect put(:write, "c") fails Damaged { .. }
  expect io.read("store/pages") == pages
}

test "a backup that's put back under a later journal isn't written over" {
  put(:create, "backed up")
  backup = io.read("store/pages")
  put(:write, "later")
  Fs.max_file_size = 2 * page_bytes
  put(:write, "latest".repeat(1000))
  Fs.max_file_size = 3 * page_bytes

  io.save("store/pages", backup)
  expect put(:write, "c") fails Damaged { .. }
  io.remove("store/journal")
  expect get() == "backed up"
}

test "a lost page, a shared one and an endless chain are reported" {
  var pager = open("store", :create)
  (a, b) = (pager.write("a"), pager.write("b"))
  expect pager.check_pages([a, b]) succeeds
  expect pager.check_pages([a]) fails Damaged { .. }
  expect pager.check_pages([a, a]) fails Damaged { .. }
  pager.pending[a.page] = Page { next: a.page }
  expect pager.read(a) fails Damaged { .. }
}
