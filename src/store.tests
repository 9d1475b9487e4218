// Random edits on a store with a deep tree. After each one, the spec's rules are checked against a
// plain model: two lists of sentences, and the pairings that have been confirmed. The tests at the
// end are of stores that are too large or too odd for it. store/edits.tests has those of layout.
import random
import system { FakeDisk }
import ./fixtures { pairing_of }
import ./plain { plain_cost, plain_least, plain_matchings }
import ./sentence { OldWording, cleared }

with Fs, Disk, FileInfo, FileControl = FakeDisk.new()

// The id tells a sentence from others that read the same.
data Tracked { id: Int, text: Text }

// Some sentences of each language.
type Sides = [List<Tracked>; 2]

data Model {
  rng: random.Rng,
  repeated_percent: Int,
  texts: Sides = [[], []],
  confirmed: List<Sides> = [],
  new: Set<Int> = Set(),                     // The ids of the sentences that are new.
  held: Map<Int, List<OldWording>> = Map(),  // The old wording that each id holds.
  written: Int = 0,
  previous: List<Row> = [],  // The store's arrangement before the latest action.
}

const refrains: List<Text> = ["Wear gloves.", "Stop the press before you open it."]

fn Model.compose(edit self, count: Size) -> List<Tracked> {
  @number(List.filled_by(count, at => if @rng.below(100) < @repeated_percent {
    refrains[@rng.below(refrains.size)]
  } else {
    "No{@written + at}{"x".repeat(@rng.below(60))}."
  }))
}

fn Model.number(edit self, texts: [Text]) -> List<Tracked> {
  @written += texts.size
  List.filled_by(texts.size, at => Tracked { id: @written - at, text: texts[at] })
}

fn plain_texts(run: [Tracked]) -> List<Text> { run.map(sentence => sentence.text) }

fn Model.any_span(edit self, language: Language, longest: Int) -> Span? {
  count = @texts[Int(language)].size
  if count == 0 { return none }
  from = @rng.below(count)
  Span { from, to: min(from + 1 + @rng.below(longest), count) }
}

// A pairing stays confirmed as long as its sentences are there, and side by side.
fn Model.set_text(edit self, language: Language, text: [Tracked]) {
  @confirmed.retain(pair => {
    own = pair[Int(language)]
    own.is_empty() or (text.find(own[0]) is some(at) and text[at..].first_items(own.size) == own)
  })

  @remember(language, text)
  @texts[Int(language)] = text
}

// The rules for the list of changes in NOTES.md, for an edit that leaves this text.
fn Model.remember(edit self, language: Language, text: [Tracked]) {
  was = copy @texts[Int(language)]
  for sentence in text {
    if not was.has(sentence) { @new.add(sentence.id) }
  }

  for gone in was.filter(sentence => not text.has(sentence)) {
    var handed = @held.swap_remove(gone.id) else []
    if not @new.has(gone.id) { handed.push(OldWording { language, text: gone.text }) }

    row = @previous.first_where(row => row.sides[Int(language)].has(gone))
      else panic("each sentence is in a pairing")
    heir = row.sides[Int(language.other())].first() else text.first_where(sentence => {
      not was.has(sentence) and kept_before(sentence, text, was) == kept_before(gone, was, text)
    })

    if heir is some(holder) { @held.get_or_insert(holder.id, []).append(handed) }
  }
}

// How many sentences come before this one in its own version of a text, and are in the other too.
fn kept_before(sentence: Tracked, own: [Tracked], other: [Tracked]) -> Int {
  at = own.find(sentence) else panic("a sentence is in its own text")
  own[..at].count(each => other.has(each))
}

fn Model.held_by(self, sentence: Tracked) -> List<OldWording> { @held.get(sentence.id) else [] }

fn Model.confirm(edit self, pair: Sides) {
  @confirmed.push_unique(pair)
  for sentence in pair[0] + pair[1] {
    _ = @new.swap_remove(sentence.id)
    _ = @held.swap_remove(sentence.id)
  }
}

fn Model.named(self, language: Language, span: Span?) -> List<Tracked> {
  if span is some(each) { copy @texts[Int(language)][each.from..each.to] } else { [] }
}

// `longest` is the most sentences that the action names.
table Action        | longest: Int {
  insert            | 1
  replace           | 3
  correct           | 1
  delete            | 3
  revise            | 2
  move              | 2
  confirm           | 3
  confirm_undoubted | 5
  unconfirm         | 3
  pair              | 2
  leave_unmatched   | 1
}

fn Model.act(edit self, edit store: Store, action: Action, language: Language) {
  text = copy @texts[Int(language)]
  added = @compose(1 + @rng.below(3))
  position = @rng.below(text.size + 1)
  longer = text[..position] + added + text[position..]
  if action is :insert {
    store.insert(language, position, plain_texts(added).join(" "))
    return @set_text(language, longer)
  }

  span = @any_span(language, action.longest) else return
  shorter = text[..span.from] + text[span.to..]
  match action {
    :insert => {}
    :replace => {
      store.replace(language, span, plain_texts(added).join(" "))
      @follow_rewording(store, language, span, plain_texts(added))
    }
    :correct => {
      store.correct(language, span.from, added[0].text)
      @correct(language, span.from, added[0])
    }
    :delete => {
      store.delete(language, span)
      @set_text(language, shorter)
    }
    :revise => {
      revised = longer[..span.from] + @compose(1) + longer[span.to..]
      @revise(edit store, language, revised)
    }
    :move => {
      to = min(position, shorter.size)
      @revise(edit store, language, shorter[..to] + text[span.from..span.to] + shorter[to..])
    }
    :confirm | :confirm_undoubted => {
      for pair in @pairings_across(store, @named(language, span)) {
        if action is :confirm or not @is_doubtful(pair) { @confirm(pair) }
      }

      store.confirm(language, span, skips_doubtful: action is :confirm_undoubted)
    }
    :unconfirm => {
      chosen = @pairings_across(store, @named(language, span))
      @confirmed.retain(pair => not chosen.has(pair))
      store.unconfirm(language, span)
    }
    :pair | :leave_unmatched => {
      other = if action is :pair { @any_span(language.other(), 2) } else { none }
      if language is :en { @pair(edit store, span, other) } else { @pair(edit store, other, span) }
    }
  }
}

// The corrected sentence takes over the old one's confirmation and entries.
fn Model.correct(edit self, language: Language, at: Size, corrected: Tracked) {
  typo = replace(edit @texts[Int(language)][at], corrected)
  if @new.has(typo.id) { @new.add(corrected.id) }
  @held[corrected.id] = @held_by(typo)
  for edit pair in @confirmed { substitute(edit pair[Int(language)], typo, corrected) }

  // The stretches next to a confirmed pairing don't count as touched.
  for edit row in @previous {
    if row.is_confirmed { substitute(edit row.sides[Int(language)], typo, corrected) }
  }
}

fn substitute(edit run: [Tracked], was: Tracked, now: Tracked) {
  if run.find(was) is some(at) { run[at] = now }
}

fn Model.revise(edit self, edit store: Store, language: Language, text: [Tracked]) {
  store.revise(language, plain_texts(text).join(" ").replace(" ", [" ", "\n"][@rng.below(2)]))
  whole = Span { from: 0, to: @texts[Int(language)].size }
  @follow_rewording(store, language, whole, plain_texts(text))
}

// New text doesn't say which of two alike sentences went, or which of two moved. The store may take
// any reading in which the fewest were edited, and the model goes on with that one.
fn Model.follow_rewording(edit self, store: Store, language: Language, span: Span, texts: [Text]) {
  was = copy @texts[Int(language)]
  fresh = @number(texts)
  for matching in plain_matchings(plain_texts(was[span.from..span.to]), texts) {
    var text = was[..span.from] + fresh + was[span.to..], reading = copy self
    for (from, to) in matching { text[span.from + to] = was[span.from + from] }
    reading.set_text(language, text)
    if reading.agrees_on_confirmed(store)
        and reading.agrees_on_stretches(store)
        and reading.agrees_on_list(store) {
      self = reading
      return
    }
  }

  panic("no reading of the edit explains what's confirmed, realigned and listed")
}

fn Model.pair(edit self, edit store: Store, english: Span?, french: Span?) {
  wanted: Sides = [@named(:en, english), @named(:fr, french)]
  is_blocked = @pairings_across(store, wanted[0] + wanted[1])
    .any(pair => pair != wanted and @confirmed.has(pair))
  if is_blocked {
    expect store.pair(english, french) fails InTheWay { .. }
  } else {
    store.pair(english, french)
    @confirm(wanted)
    @check_cheapest_around(store, wanted)
  }
}

// The stretch that a new pairing was made in costs as little as it can with that pairing in it.
fn Model.check_cheapest_around(self, store: Store, made: Sides) {
  for stretch, _ in stretches(@previous) {
    sentences = stretch.sentences
    if not overlap(sentences, made) { continue }
    var totals = List<Int>()
    for (en_before, en_after) in cuts_around(sentences[0], made[0]) {
      for (fr_before, fr_after) in cuts_around(sentences[1], made[1]) {
        totals.push(plain_least(en_before, fr_before) + plain_least(en_after, fr_after))
      }
    }

    rest = @arrangement(store).filter(row => row.sides != made and overlap(row.sides, sentences))
    expect totals.min() == rest.sum(row => cost_of(row.sides))
  }
}

fn overlap(some_sides: Sides, others: Sides) -> Bool {
  Set.of(some_sides[0] + some_sides[1]).has_any(Set.of(others[0] + others[1]))
}

// The lengths before and after a part of a run. An empty part could be anywhere.
fn cuts_around(run: [Tracked], part: [Tracked]) -> List<(List<cost.Length>, List<cost.Length>)> {
  List
    .filled_by(run.size + 1, at => at)
    .filter(at => run[at..].first_items(part.size) == part)
    .map(at => (lengths_of(run[..at]), lengths_of(run[at + part.size..])))
}

// The pairings from the first to the last that has one of these sentences.
fn Model.pairings_across(self, store: Store, named: [Tracked]) -> List<Sides> {
  all = @arrangement(store).map(row => row.sides)
  has_one = all.map(pair => (pair[0] + pair[1]).any(sentence => named.has(sentence)))
  (some(first), some(last)) =
    (has_one.find(true), has_one.find_last_where(has => has)) else panic("a sentence is lost")
  copy all[first..last + 1]
}

fn pairings(store: Store) -> List<Pairing> { store.list(:pairings).map(placed => placed.pairing) }

// One of the store's pairings, in terms of the model's sentences.
data Row { sides: Sides, is_confirmed: Bool }

fn Model.row(self, placed: Placed) -> Row {
  sides: Sides = [@named(:en, placed.span(:en)), @named(:fr, placed.span(:fr))]
  for language in Language.all {
    expect placed.pairing.side(language).map(each => each.text.trim().replace("\n", " "))
      == plain_texts(sides[Int(language)])
  }

  Row { sides, is_confirmed: placed.pairing.is_confirmed }
}

fn Model.arrangement(self, store: Store) -> List<Row> {
  store.list(:pairings).map(placed => @row(placed))
}

fn Model.agrees_on_confirmed(self, store: Store) -> Bool {
  Set.of(@arrangement(store).filter(row => row.is_confirmed).map(row => row.sides))
    == Set.of(@confirmed)
}

fn Model.agrees_on_list(self, store: Store) -> Bool {
  Language.all.all(language => {
    stored = pairings(store).flat_map(pairing => pairing.side(language))
    stored.map(each => (each.is_new, each.held.map(earlier => as_composed(earlier))))
      == @texts[Int(language)].map(each => (@new.has(each.id), @held_by(each)))
  })
}

fn as_composed(earlier: OldWording) -> OldWording {
  OldWording { ..earlier, text: earlier.text.trim().replace("\n", " ") }
}

fn Model.has_changed(self, pair: Sides, language: Language) -> Bool {
  held = (pair[0] + pair[1]).flat_map(sentence => @held_by(sentence))
  pair[Int(language)].any(sentence => @new.has(sentence.id))
    or held.any(earlier => earlier.language == language)
}

fn Model.is_doubtful(self, pair: Sides) -> Bool {
  is_even = pair[0].size == 1 and pair[1].size == 1 and cost_of(pair) < 20_000
  @has_changed(pair, :en) or @has_changed(pair, :fr) or not (is_even or @confirmed.has(pair))
}

fn lengths_of(run: [Tracked]) -> List<cost.Length> { run.map(sentence => sentence.text.size) }

fn cost_of(pair: Sides) -> Int { plain_cost(lengths_of(pair[0]), lengths_of(pair[1])) }

fn joined(rows: [Row]) -> Sides {
  [rows.flat_map(row => row.sides[0]), rows.flat_map(row => row.sides[1])]
}

fn Model.check(self, store: Store) {
  store.check()
  rows = @arrangement(store)
  expect joined(rows) == @texts
  expect @agrees_on_confirmed(store)
  expect @agrees_on_list(store)
  expect store.list(:doubtful).map(placed => @row(placed))
    == rows.filter(row => @is_doubtful(row.sides))
  for language in Language.all {
    expect store.changes([language]).map(placed => @row(placed))
      == rows.filter(row => @has_changed(row.sides, language))
  }

  expect store.changes(Language.all).map(placed => @row(placed))
    == rows.filter(row => @has_changed(row.sides, :en) or @has_changed(row.sides, :fr))
}

// An edit has left a stretch alone if it has the same sentences between the same confirmed
// pairings.
data Stretch { before: Row?, sentences: Sides, after: Row? }

fn stretches(rows: [Row]) -> Map<Stretch, List<Row>> {
  var found = Map<Stretch, List<Row>>(), at = 0
  for run in rows.split_where(row => row.is_confirmed) {
    (before, after) = (rows.get(at - 1), rows.get(at + run.size))
    found[Stretch { before, sentences: joined(run), after }] = run
    at += run.size + 1
  }

  found
}

fn costs_least(run: [Row]) -> Bool {
  [english, french] = joined(run)
  run.sum(row => cost_of(row.sides)) == plain_least(lengths_of(english), lengths_of(french))
}

// The stretches that the latest action touched are cheapest, and the others are as they were.
fn Model.agrees_on_stretches(self, store: Store) -> Bool {
  earlier = stretches(@previous)
  stretches(@arrangement(store)).all((stretch, run) => {
    if earlier.get(stretch) is some(untouched) { run == untouched } else { costs_least(run) }
  })
}

// Gives every stretch a poor arrangement, which shows whether the next edit realigns it.
fn spoil(edit store: Store) {
  var spoiled = List<Pairing>()
  for pairing in pairings(store) {
    if pairing.is_confirmed {
      spoiled.push(pairing)
      continue
    }

    for each in pairing.french { spoiled.push(Pairing { english: [], french: [each] }) }
    for each in pairing.english { spoiled.push(Pairing { english: [each], french: [] }) }
  }

  store.tree.splice(0, store.totals().pairings, spoiled)
}

// Empties the list of changes, and confirms nothing.
fn Model.forget_changes(edit self, edit store: Store) {
  (@new, @held) = (Set(), Map())
  store.tree.splice(0, store.totals().pairings, unlisted(store))
}

fn unlisted(store: Store) -> List<Pairing> {
  pairings(store).map(pairing => Pairing {
    ..pairing,
    english: cleared(pairing.english),
    french: cleared(pairing.french),
  })
}

fn open_deep(access: Access) -> Store {
  Store { tree: Tree(pager.open("store", access), node_bytes: 160), rules: releases.latest.rules }
}

fn edit_at_random(seed: u32, is_spoiled: Bool) {
  var model = Model { rng: random.new(seed), repeated_percent: [0, 30, 70][seed % 3] }
  var store = open_deep(:create)
  for language in Language.all {
    model.set_text(language, model.compose(1 + model.rng.below(12)))
    store.revise(language, plain_texts(model.texts[Int(language)]).join(" "))
  }

  model.forget_changes(edit store)

  for _ in 0..40 {
    action = Action.all[model.rng.below(Action.all.size)]
    language = Language.all[model.rng.below(2)]
    if is_spoiled { spoil(edit store) }
    model.previous = model.arrangement(store)
    model.act(edit store, action, language)
    if model.rng.below(4) == 0 {
      store.commit()
      store = open_deep(:write)
    }

    model.check(store)
    now = model.arrangement(store)
    if action is :confirm | :confirm_undoubted {
      expect now.map(row => row.sides) == model.previous.map(row => row.sides)
    } else {
      expect model.agrees_on_stretches(store)
    }

    expect is_spoiled or stretches(now).all((_, run) => costs_least(run))
  }
}

test "no sentence, confirmation or change is lost, and every stretch stays cheapest" (seed: u32) {
  edit_at_random(seed, is_spoiled: false)
}

test "an edit realigns the stretches that it touches, and no others" (seed: u32) {
  edit_at_random(seed, is_spoiled: true)
}

// The twin's list is emptied before each action. `--skip-doubtful` is left out, since it's meant to
// pass over what's on the list.
test "the list of changes affects no text and no pairing" (seed: u32) {
  var model = Model { rng: random.new(seed), repeated_percent: [0, 30, 70][seed % 3] }
  var store = open("store", :create), twin = open("twin", :create)
  actions = Action.all.filter(action => action is not :confirm_undoubted)
  for _ in 0..30 {
    action = actions[model.rng.below(actions.size)]
    language = Language.all[model.rng.below(2)]
    model.previous = model.arrangement(store)
    var forgetful = copy model
    forgetful.forget_changes(edit twin)

    model.act(edit store, action, language)
    forgetful.act(edit twin, action, language)
    expect unlisted(store) == unlisted(twin)
  }
}

// A new store of 3,000 pairings, which fill many pages.
fn long_store(is_confirmed: fn(Size) -> Bool) -> Store {
  var store = open("store", :create)
  store.tree.splice(0, 0, List.filled_by(3000, at => {
    pairing_of(["No{at}{"x".repeat(90)}. "], ["Nr{at}{"x".repeat(99)}. "], is_confirmed(at))
  }))

  store
}

test "with confirmed pairings nearby, an edit or a jump reads a few pages, however long the list" {
  var store = long_store(_ => true)
  store.revise(:en, store.text(:en).replace("0x", "0y"))
  expect store.changes([:en]).size == 300
  store.commit()

  reads = Disk.read_at.calls.size
  store = open("store", :write)
  store.replace(:fr, Span { from: 1500, to: 1501 }, "Autre chose.")
  expect store.holding(:en, Span { from: 1500, to: 1501 })[0].pairing.english[0].held.size == 2
  expect 0 < Disk.read_at.calls.size - reads <= 50
}

test "a correction to a confirmed pairing reads a few pages, however long the stretches beside it" {
  long_store(at => at == 1500).commit()

  reads = Disk.read_at.calls.size
  var store = open("store", :write)
  store.correct(:fr, 1500, "Autre chose.")
  expect 0 < Disk.read_at.calls.size - reads <= 50
}

test "an edit leaves even a poor arrangement alone beyond the nearest confirmed pairings" {
  poor: List<Pairing> = [pairing_of(["Stop. "], []), pairing_of([], ["Halte. "])]
  fence = pairing_of(["Yes. "], ["Oui. "], is_confirmed: true)
  var store = open("store", :create)
  store.tree.splice(0, 0, poor + [fence] + poor + [fence] + poor)
  store.replace(:en, Span { from: 2, to: 3 }, "Halt.")
  var realigned = pairing_of(["Halt. "], ["Halte. "])
  realigned.english[0].is_new = true
  realigned.english[0].held = [OldWording { language: :en, text: "Stop. " }]
  expect pairings(store) == poor + [fence, realigned, fence] + poor
}

test "cutting a long chapter leaves the repeated sentences after it confirmed" {
  var rng = random.new(1)
  text = List.filled_by(2000, _ => "Rule no{rng.below(30)}. ")
  var store = open("store", :create)
  store.tree.splice(0, 0, text.map(each => pairing_of([each], [], is_confirmed: true)))

  store.revise(:en, text[700..1999].join(""))
  expect store.totals().confirmed == 1299
}
