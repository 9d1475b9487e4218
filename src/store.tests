// Random edits on a store with a deep tree. After each one, the spec's rules are checked against a
// plain model: two lists of sentences, and the pairings that have been confirmed.
import random
import system { FakeDisk }
import ./plain { plain_cost, plain_least }

with Fs, Disk, FileInfo, FileControl = FakeDisk.new()

// The sentences of each language, without their white space. No two sentences are the same.
type Sides = [List<Text>; 2]

data Model {
  rng: random.Rng,
  texts: Sides = [[], []],
  confirmed: List<Sides> = [],
  written: Int = 0,
}

fn sides(pairing: Pairing) -> Sides {
  [pairing.english.map(each => "{each.trim()}"), pairing.french.map(each => "{each.trim()}")]
}

fn Model.compose(edit self, count: Size) -> List<Text> {
  @written += count
  List.filled_by(count, at => "No{@written - at}{"x".repeat(@rng.below(60))}.")
}

fn Model.any_span(edit self, language: Language, longest: Int) -> Span? {
  count = @texts[Int(language)].size
  if count == 0 { return none }
  from = @rng.below(count)
  Span { from, to: min(from + 1 + @rng.below(longest), count) }
}

// A pairing stays confirmed as long as its sentences are there, and side by side.
fn Model.splice(edit self, language: Language, from: Size, to: Size, added: [Text]) {
  text = @texts[Int(language)][..from] + added + @texts[Int(language)][to..]
  @confirmed.retain(pair => text.join("").contains(pair[Int(language)].join("")))
  @texts[Int(language)] = text
}

fn Model.named(self, language: Language, span: Span?) -> List<Text> {
  if span is some(each) { copy @texts[Int(language)][each.from..each.to] } else { [] }
}

type Action = insert | replace | delete | revise | confirm | unconfirm | pair | leave_unmatched

fn Model.act(edit self, edit store: Store, action: Action, language: Language) {
  added = @compose(1 + @rng.below(3))
  position = @rng.below(@texts[Int(language)].size + 1)
  span = @any_span(language, if action is :leave_unmatched { 1 } else { 2 }) else return
  match action {
    :insert => {
      store.insert(language, position, added.join(" "))
      @splice(language, position, position, added)
    }
    :replace => {
      store.replace(language, span, added.join(" "))
      @splice(language, span.from, span.to, added)
    }
    :delete => {
      store.delete(language, span)
      @splice(language, span.from, span.to, [])
    }
    :revise => {
      @splice(language, position, position, added)
      @splice(language, span.from, span.to, @compose(1))
      store.revise(language, @texts[Int(language)].join("\n"))
    }
    :confirm | :unconfirm => {
      chosen = pairings_across(store, @named(language, span))
      @confirmed.retain(pair => not chosen.has(pair))
      if action is :unconfirm { return store.unconfirm(language, span) }
      store.confirm(language, span)
      @confirmed.append(chosen)
    }
    :pair | :leave_unmatched => {
      other = if action is :pair { @any_span(language.other(), 2) } else { none }
      if language is :en { @pair(edit store, span, other) } else { @pair(edit store, other, span) }
    }
  }
}

fn Model.pair(edit self, edit store: Store, english: Span?, french: Span?) {
  wanted: Sides = [@named(:en, english), @named(:fr, french)]
  is_blocked = pairings_across(store, wanted[0] + wanted[1])
    .any(pair => pair != wanted and @confirmed.has(pair))
  if is_blocked {
    expect store.pair(english, french) fails InTheWay { .. }
  } else {
    store.pair(english, french)
    @confirmed.push_unique(wanted)
  }
}

// The pairings from the first to the last that has one of these sentences.
fn pairings_across(store: Store, named: [Text]) -> List<Sides> {
  all = pairings(store).map(pairing => sides(pairing))
  has_one = all.map(pair => (pair[0] + pair[1]).any(sentence => named.has(sentence)))
  (some(first), some(last)) =
    (has_one.find(true), has_one.find_last_where(has => has)) else panic("a sentence is lost")
  copy all[first..last + 1]
}

fn pairings(store: Store) -> List<Pairing> { store.list(:pairings).map(placed => placed.pairing) }

fn text_of(run: [Pairing], language: Language) -> List<Text> {
  run.flat_map(pairing => sides(pairing)[Int(language)])
}

fn lengths_of(run: [Pairing], language: Language) -> List<cost.Length> {
  text_of(run, language).map(sentence => sentence.size)
}

fn Model.check(self, store: Store) {
  store.check()
  now = pairings(store)
  expect [text_of(now, :en), text_of(now, :fr)] == @texts
  expect Set.of(now.filter(pairing => pairing.is_confirmed).map(pairing => sides(pairing)))
    == Set.of(@confirmed)
  for stretch in now.split_where(pairing => pairing.is_confirmed) {
    expect stretch.sum(
      pairing => plain_cost(lengths_of([pairing], :en), lengths_of([pairing], :fr))
    ) == plain_least(lengths_of(stretch, :en), lengths_of(stretch, :fr))
  }
}

test "no sentence or confirmation is lost, and every stretch stays cheapest" (seed: u32) {
  var model = Model { rng: random.new(seed) }
  var store = Store { tree: Tree(pager.open("store", :create), node_bytes: 160) }
  for language in Language.all {
    model.splice(language, 0, 0, model.compose(1 + model.rng.below(12)))
    store.revise(language, model.texts[Int(language)].join(" "))
  }

  for _ in 0..30 {
    action = Action.all[model.rng.below(Action.all.size)]
    language = Language.all[model.rng.below(2)]
    model.act(edit store, action, language)
    model.check(store)
  }
}

test "an edit leaves even a poor arrangement alone beyond the nearest confirmed pairings" {
  poor: List<Pairing> = [
    Pairing { english: ["Stop. "], french: [] },
    Pairing { english: [], french: ["Halte. "] },
  ]
  fence = Pairing { english: ["Yes. "], french: ["Oui. "], is_confirmed: true }
  var store = open("store", :create)
  store.tree.splice(0, 0, poor + [fence] + poor + [fence] + poor)
  store.replace(:en, Span { from: 2, to: 3 }, "Halt.")
  expect pairings(store)
    == poor + [fence, Pairing { english: ["Halt. "], french: ["Halte. "] }, fence] + poor
}
