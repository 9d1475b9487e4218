// Edits by number, judged by the layout that `export` prints. Most are random edits to random
// outlines.
import random
import system { FakeDisk }
import ../fixtures { pairing_of, pick }

with Fs, Disk, FileInfo, FileControl = FakeDisk.new()

// The last word of each paragraph, or of each line.
fn last_words(text: Str, separator: Str) -> List<Text> {
  text.split_text(separator).filter_map(part => part.words().last()).map(word => "{word}")
}

test "the end of a paragraph or a line outlasts the sentences that are deleted or replaced" {
  gaps = List.filled_by(3, _ => each(" ", "\n", "\n\n"))
  texts = List.filled_by(4, at => "No{at}.{gaps.get(at) else "\n"}")
  to = each(1..=4)
  span = Span { from: each(0..to), to }
  var store = create("store", texts.join(""), "")

  // Which sentence now ends a paragraph or a line that one of the old ones did.
  var heirs: List<Text?> = texts.map(text => "{text.trim()}")
  ending = each("delete", "", " ", "\n")
  if ending == "delete" {
    store.delete(:en, span)
    for at in span.from..span.to { heirs[at] = heirs.get(span.from - 1) else none }
  } else {
    store.replace(:en, span, "New.{ending}")
    for at in span.from..span.to {
      heirs[at] = if at == span.to - 1 { "New." } else { none }
    }
  }

  for separator in ["\n\n", "\n"] {
    if ending == separator { continue }  // The new text brings a break of its own.
    ends = List.filled_by(4, at => at).filter(at => at == 3 or texts[at].ends_with(separator))
    var expected = ends.filter_map(at => heirs[at])
    expected.dedup()
    expect last_words(store.text(:en), separator) == expected
  }
}

// A sentence in an export, and the white space before it.
data Printed { space: Text, words: Text }

fn printed(store: Store) -> List<Printed> {
  exported = store.text(:en)
  var found = List<Printed>(), at = 0
  for text in texts_in(store.list(:pairings), :en) {
    rest = exported[at..].trim_start()
    expect rest.starts_with(text.trim())
    found.push(Printed { space: exported[at..exported.size - rest.size], words: text.trim() })
    at = exported.size - rest.size + text.trim().size
  }

  found
}

fn last_line(text: Str) -> Str { text.cut_last('\n').1 else text }

// This is none if there's no such sentence, or it doesn't start a line.
fn indentation(text: [Printed], at: Int) -> Text? {
  space = (try text.get(at)).space
  if at == 0 or space.has('\n') { last_line(space) } else { none }
}

// Each `id` gives other words.
fn any_words(edit rng: random.Rng, id: Str) -> Text {
  mark = pick(edit rng, ["", "", "", "- ", "- ", "2. ", "# "])
  "{mark}{pick(edit rng, ["Go", "Go", "Go", "go"])}{id}{pick(edit rng, [".", ".", ""])}"
}

const leads: List<Text> = ["", "", "", "", " ", "\t", "\n", "\n\n  "]
const spaces: List<Text> = ["", "", " ", " ", "\t ", "\n", "\n", "\n  ", " \r\n\t", "\n\n", "\n\n "]

// A confirmed text, with any white space that an earlier release's edits could have left.
fn any_outline(edit rng: random.Rng, folder: Path) -> Store {
  var store = open(folder, :create)
  store.rules = Rules.all[rng.below(Rules.all.size)]
  book = List.filled_by(6, at => {
    text = pick(edit rng, leads) + any_words(edit rng, "{at}") + pick(edit rng, spaces)
    pairing_of([text], ["Va."], is_confirmed: true)
  })

  store.tree.splice(0, 0, book)
  store
}

// `longest` is the most sentences that the command names.
table Command | longest: Int {
  insert      | 0
  replace     | 3
  correct     | 1
  delete      | 3
}

// An edit by number. It names sentences `from..to`, and its TEXT is `lead + body + ending`.
data Edit { command: Command, from: Size, to: Size, lead: Text, body: Text, ending: Text }

// Half of the replacements keep the last sentence that they name.
fn any_edit(edit rng: random.Rng, text: [Printed], id: Str) -> Edit {
  commands: List<Command> = [:insert, :insert, :replace, :correct, :delete]
  command = if text.is_empty() { Command.insert } else { commands[rng.below(commands.size)] }
  from = rng.below(text.size + Int(command is :insert))
  to = if command is :insert { from } else { min(from + 1 + rng.below(command.longest), text.size) }

  var parts = List.filled_by(1 + Int(command is not :correct and rng.below(3) == 0), at => {
    any_words(edit rng, "{id}x{at}")
  })

  if command is :replace and rng.below(2) == 0 { parts[parts.size - 1] = text[to - 1].words }
  body = parts.join(pick(edit rng, [" ", "\n", "\n\n"]))
  lead = if command is :delete { "" } else { pick(edit rng, leads) }
  Edit { command, from, to, lead, body, ending: pick(edit rng, spaces) }
}

fn Edit.apply(self, edit store: Store) {
  text = @lead + @body + @ending
  match @command {
    :insert => store.insert(:en, @from, text)
    :correct => store.correct(:en, @from, text)
    :replace => store.replace(:en, Span { from: @from, to: @to }, text)
    :delete => store.delete(:en, Span { from: @from, to: @to })
  }
}

// Calls `check` with each edit, the text from before it, and the store that it leaves.
fn edit_outline(seed: u32, check: fn(Edit, [Printed], Store)) {
  var rng = random.new(seed), store = any_outline(edit rng, "store")
  for step in 0..12 {
    was = printed(store)
    change = any_edit(edit rng, was, "n{step}")
    change.apply(edit store)
    check(change, was, store)
  }
}

test "a line keeps its indentation, and a sentence that takes another's place takes that one's" (
  seed: u32,
) {
  edit_outline(seed, (change, was, store) => {
    now = printed(store)
    for at, sentence in now {
      actual = indentation(now, at) else continue
      own = indentation(was, was.find_where(each => each.words == sentence.words) else -1)
      typed = if at == change.from { last_line(change.lead) } else { "" }
      if own is some(kept) {
        expect actual == kept + typed
      } else if at == change.from and indentation(was, at) is some(taken) {
        // Where several lines are deleted, the sentence after them takes the place of any one.
        deleted = List.filled_by(change.to - at, offset => indentation(was, at + offset))
        expect if change.command is :delete { deleted.has(actual) } else { actual == taken + typed }
      }
    }

    if not was.is_empty() and not now.is_empty() {
      expect now[0].space.count("\n")
        == was[0].space.count("\n") + if change.from == 0 { change.lead.count("\n") } else { 0 }
    }
  })
}

test "keeping the layout makes no work on a sentence that the edit didn't name" (seed: u32) {
  var untouched = List<Text>(), is_first = true
  edit_outline(seed, (change, was, store) => {
    if replace(edit is_first, false) { untouched = was.map(sentence => sentence.words) }
    untouched.retain(words => was[change.from..change.to].all(named => named.words != words))
    confirmed = texts_in(store.list(:confirmed), :en)
    for words in untouched { expect confirmed.any(text => text.trim() == words) }
  })
}

// The twin gets the same text from a file before each edit.
test "an edit treats white space that was typed just like a file's" (seed: u32) {
  var rng = random.new(seed), store = any_outline(edit rng, "store"), twin = open("twin", :create)
  twin.rules = store.rules
  for step in 0..12 {
    was = printed(store)
    change = any_edit(edit rng, was, "n{step}")
    twin.revise(:en, store.text(:en))

    // What `export` adds to keep two sentences apart is neither typed nor from a file.
    stored = texts_in(store.list(:pairings), :en)
    near = stored[max(change.from - 1, 0)..min(change.to + 1, stored.size)]
    is_padded = layout.join(near, store.rules) != near.join("")

    change.apply(edit store)
    change.apply(edit twin)
    if not is_padded { expect store.text(:en) == twin.text(:en) }
  }
}

fn is_item(words: Str) -> Bool { words.starts_with("- ") or words.starts_with("2. ") }

fn is_heading_or_item(words: Str) -> Bool { words.starts_with("# ") or is_item(words) }

fn starts_marked_line(text: [Printed], at: Int) -> Bool {
  indentation(text, at) is not none and is_heading_or_item(text[at].words)
}

test "every heading and item that an edit didn't name starts its line, indented as before" (
  seed: u32,
) {
  edit_outline(seed, (change, was, store) => {
    now = printed(store)
    for at, _ in was {
      if change.from <= at < change.to or not starts_marked_line(was, at) { continue }
      moved_to = if at < change.from { at } else { at + now.size - was.size }
      expect indentation(now, moved_to) == indentation(was, at)
    }
  })
}

test "before a heading or item, spaces and tabs that end TEXT make no difference" (seed: u32) {
  var rng = random.new(seed), twin_rng = random.new(seed)
  var store = any_outline(edit rng, "store"), twin = any_outline(edit twin_rng, "twin")
  for step in 0..12 {
    was = printed(store)
    change = any_edit(edit rng, was, "n{step}")
    extra = if starts_marked_line(was, change.to) {
      pick(edit rng, [" ", "\t", " \t "])
    } else {
      ""
    }

    change.apply(edit store)
    Edit { ..change, ending: change.ending + extra }.apply(edit twin)
    expect twin.text(:en) == store.text(:en)
  }
}

test "an inserted heading or item starts a line, and takes in nothing that follows it" (seed: u32) {
  edit_outline(seed, (change, was, store) => {
    if change.command is not :insert { return }
    now = printed(store)
    if is_heading_or_item(change.body) { expect starts_marked_line(now, change.from) }

    after = change.from + now.size - was.size
    next = now.get(after) else return
    last = last_line(change.body)
    if is_heading_or_item(last) { expect next.space.has('\n') }
    if is_item(last) and not is_heading_or_item(next.words) { expect next.space.count("\n") >= 2 }
  })
}
