// Decides all the white space that didn't come straight from a file. It does so at three times:
//
// 1. Before an edit by number, `Site.passage` cuts TEXT into sentences, and decides the break that
//    ends them.
// 2. After the edit, `Site.laid_out` keeps that break, and decides the rest: the break before the
//    new sentences or in place of deleted ones, and the indentation of each line that it touched.
// 3. At export, `join` prints what's stored, and adds `padding` where two sentences would otherwise
//    read as one. Padding is worked out anew each time.
//
// So what's printed between two sentences is the first one's gap, any padding, and the second one's
// lead. Steps 1 and 2 read those three as one Seam, whichever of them a break or an indentation is
// in.
import ./matching
import ./prose {
  cut_gap, cut_lead, is_boundary, split, starts_heading, starts_item, starts_with_mark, wording,
}
import ./releases { Rules }

// An edit names `texts[from..to]`. Those come with the sentence on each side, if the text has one.
// `start` is the number of sentences before `texts`.
pub data Site { start: Size, texts: List<Text>, from: Size, to: Size, rules: Rules }

// The white space before a sentence, or at the end of a text. Only a sentence that starts a line
// has an `indent`, and then that's the only place where its indentation is.
data Seam { gap: Text, indent: Text? = none } where indent is none or not ends_with_indent(gap)

// The seam before a line that has this indentation, in place of any that `gap` ends with.
fn Seam.before_line(gap: Str, indent: Str) -> Seam {
  Seam { gap: if ends_with_indent(gap) { cut_indent(gap).0 } else { gap }, indent }
}

fn ends_with_indent(gap: Str) -> Bool { gap.has('\n') and not gap.ends_with("\n") }

// Cuts the TEXT of an edit into sentences. They end with the gap that the site needs, unless TEXT
// has its own with as many line breaks.
pub fn Site.passage(self, text: Str) -> List<Text> {
  gap = if @is_insertion() { @gap_after_insertion(text) } else { @seam(@to).gap }
  (body, own_gap) = cut_gap(text)
  needs_gap = own_gap.is_empty() or own_gap.count("\n") < gap.count("\n")
  split(if needs_gap { body + gap } else { text }, @rules)
}

fn Site.is_insertion(self) -> Bool { @from == @to }

// The least white space that follows an insertion of `text`.
fn Site.gap_after_insertion(self, text: Str) -> Text {
  next = @texts.get(@to) else return "\n"
  (body, own_gap) = cut_gap(text)
  last_line = body.cut_last('\n').1 else body

  // Where headings are kept whole, padding ends one that has a stop, like any other.
  is_open_heading =
    not @rules.keeps_headings_whole and starts_heading(last_line) and not own_gap.has('\n')
  runs_on = starts_item(last_line, @rules) or is_open_heading
  if starts_with_mark(next, @rules) {
    if runs_on or @seam(@to).indent is not none { "\n" } else { "" }
  } else {
    if runs_on { "\n\n" } else { "" }
  }
}

// The site's sentences, with `added` in place of those that are named, and the layout kept.
pub fn Site.laid_out(self, added: [Text]) -> List<Text> {
  claim result.size == @texts.size - (@to - @from) + added.size

  end = @from + added.size
  var now = Site { ..self, texts: @texts[..@from] + added + @texts[@to..], to: end }
  if added.is_empty() {
    now.put(@from, @seam_after_deletion())
    return now.texts
  }

  kept = @kept_indents(added)
  now.put(
    @from,
    Seam { gap: @gap_before(added[0]), indent: kept[0] else @seam(@from).indent },
    cut_lead(added[0]).0,
  )
  for at in 1..added.size {
    gap = cut_gap(added[at - 1]).1
    if gap.ends_with("\n") { now.put(@from + at, Seam { gap, indent: kept[at] }) }
  }

  now.put(end, @seam_after(added[added.size - 1]))
  now.texts
}

// An inserted heading or item has to start a line.
fn Site.gap_before(self, first: Str) -> Text {
  gap = @seam(@from).gap
  starts_line = @from == 0 or gap.has('\n') or cut_lead(first).0.has('\n')
  if @is_insertion() and starts_with_mark(first, @rules) and not starts_line { "\n" } else { gap }
}

// The last added sentence keeps its gap, and a line that follows it keeps its own indentation.
fn Site.seam_after(self, last: Str) -> Seam {
  gap = cut_gap(last).1
  if @seam(@to).indent is some(indent) { Seam.before_line(gap, indent) } else { Seam { gap } }
}

// For each added sentence that reads like a named one, the indentation that it had.
fn Site.kept_indents(self, added: [Text]) -> List<Text?> {
  var indents = List<Text?>()
  indents.grow_to(added.size, none)
  named = @texts[@from..@to].map(text => wording(text))
  for at, fate in matching.successors(named, added.map(text => wording(text))) {
    if fate is some(to) { indents[to] = @seam(@from + at).indent }
  }

  indents
}

// If a deleted sentence ends a line, a paragraph or the text, the one before it now has to.
fn Site.seam_after_deletion(self) -> Seam {
  closing = @seam(@to)
  if @to == @texts.size { return closing }
  seams = List.filled_by(if @from == 0 { 1 } else { @to - @from + 1 }, at => @seam(@from + at))
  widest = seams.max_by(seam => seam.gap.count("\n")) else panic("there's a seam at each end")
  Seam { ..widest, indent: closing.indent else widest.indent }
}

// The seam before sentence `at`.
fn Site.seam(self, at: Size) -> Seam {
  if at == 0 {
    (breaks, indent) = cut_indent(cut_lead(@texts.first() else "").0)
    return Seam { gap: breaks, indent }
  }

  gap = cut_gap(@texts[at - 1]).1
  next = @texts.get(at) else return Seam { gap }
  lead = cut_lead(next).0
  printed = gap + padding(@texts[at - 1], next, @rules) + lead
  if not printed.has('\n') { return Seam { gap: gap + lead } }

  // Other padding isn't stored, so that it goes once an edit supplies the missing stop.
  keeps_padding = lead.has('\n') or starts_with_mark(next, @rules)
  Seam.before_line(if keeps_padding { printed } else { gap }, cut_indent(printed).1)
}

// Makes this the seam before sentence `at`, and adds any white space that was typed there. The
// indentation is stored with that sentence, so that padding can't come after it.
fn Site.put(edit self, at: Size, seam: Seam, typed: Str = "") {
  (typed_breaks, typed_indent) = cut_indent(typed)
  gap = seam.gap + typed_breaks
  if at > 0 { @texts[at - 1] = cut_gap(@texts[at - 1]).0 + gap }
  if at == @texts.size { return }

  next = cut_lead(@texts[at]).1
  starts_line = at == 0 or (gap + padding(@texts[at - 1], next, @rules)).has('\n')
  indent = if starts_line { seam.indent else "" } else { "" }
  @texts[at] = (if at == 0 { gap } else { "" }) + indent + typed_indent + next
}

// Cuts white space after its last line break, or at its start if it has none.
fn cut_indent(space: Str) -> (Str, Str) {
  start = (space.find_last('\n') else -1) + 1
  (space[..start], space[start..])
}

// Puts a text together again, and so undoes `split`.
pub fn join(sentences: [Text], rules: Rules) -> Text {
  var text = ""
  for at, sentence in sentences {
    text.add(sentence)
    if sentences.get(at + 1) is some(next) { text.add(padding(sentence, next, rules)) }
  }

  text
}

// Where an edit has left two sentences that would read as one, this is enough white space for
// `split` to find them both again.
fn padding(sentence: Str, next: Str, rules: Rules) -> Text {
  (body, gap) = cut_gap(sentence)
  is_heading = starts_heading(body)
  if not gap.is_empty() and is_boundary(body, is_heading, gap, next, rules) { return "" }
  if starts_with_mark(next, rules) { return "\n" }
  if is_boundary(body, is_heading, " ", next, rules) {
    " "
  } else {
    "\n".repeat(2 - gap.count("\n"))
  }
}
