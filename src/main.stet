// The command that drives the store.
import cli
import io
import system
import unicode
import ./cost { Language, Shape }
import ./page { Damaged }
import ./pager { OpenError }
import ./report
import ./span { Span }
import ./store as stores { InTheWay, NoSuchSentence, NotOneSentence, Store }

const byte_order_mark = "\u{feff}"

// Keeps a document and its translation aligned, sentence by sentence.
data Options { store: cli.File, command: Command }

type Command =
  | create(english: cli.File, french: cli.File)  // make a store from two text files, and align them
  | jump(language: Language, sentences: Span)    // show what these sentences are paired with
  | doubtful                                     // list the pairings that need a look
  // list the pairings where a language has changed
  | changes(language: Language?)
  | show                                                      // list all the pairings
  | insert(language: Language, number: Number, text: Text)    // add text, starting at this number
  | replace(language: Language, sentences: Span, text: Text)  // reword these sentences
  // fix a typo, without making work for the other editor
  | correct(language: Language, number: Number, text: Text)
  | delete(language: Language, sentences: Span)  // remove these sentences
  | revise(language: Language, file: cli.File)  // take a new version of a whole text
  | confirm(language: Language, sentences: Span, Confirm)  // keep their pairings as they are
  | unconfirm(language: Language, sentences: Span)  // let their pairings be realigned again
  | pair(Pair)  // make and confirm a pairing by hand
  | export(language: Language)  // print one language's text
  | status  // count the sentences and pairings
  | check  // read the whole store, and report any damage

type Number = Size where it >= 1
type TextError = blank | not_utf8

data Confirm {
  skip_doubtful: Bool,  // leave the doubtful pairings unconfirmed
}

data Pair {
  en: Span?,  // its English sentences
  fr: Span?,  // its French sentences
} where is_shape(en, fr), "name one or two sentences of each language, or just one sentence"

fn is_shape(english: Span?, french: Span?) -> Bool {
  sizes = (english?.size() else 0, french?.size() else 0)
  Shape.all.any(shape => (shape.english, shape.french) == sizes)
}

Options is cli.Cli { store as "STORE", command as "COMMAND" }
Pair is cli.Cli { en as "--en SENTENCES", fr as "--fr SENTENCES" }

// Returns what to print. The store is unlocked by then, so a slow reader holds nobody up.
fn run(folder: Path, command: Command) -> Text {
  match command {
    :create(english, french) =>
      save(stores.create(folder, read_document(english.path()), read_document(french.path())))
    :jump(language, span) => report.listing(stores.open(folder, :read).holding(language, span))
    :doubtful => report.listing(stores.open(folder, :read).list(:doubtful))
    :changes(language) => {
      wanted = Language.all.filter(each => language is none or language == each)
      report.listing(stores.open(folder, :read).changes(wanted))
    }
    :show => report.listing(stores.open(folder, :read).list(:pairings))
    :insert(language, number, text) =>
      change(folder, (edit store) => store.insert(language, number - 1, passage(text)))
    :replace(language, span, text) =>
      change(folder, (edit store) => store.replace(language, span, passage(text)))
    :correct(language, number, text) =>
      change(folder, (edit store) => store.correct(language, number - 1, passage(text)))
    :delete(language, span) => change(folder, (edit store) => store.delete(language, span))
    :revise(language, file) => {
      whole = io.read_text(file.path())  // This may be a pipe from `export`, so don't lock first.
      text = whole.trim_prefix(byte_order_mark)
      refuse_blank(text)
      change(folder, (edit store) => {
        // A mark that `export` wrote belongs to the first sentence, and not to the file.
        keeps_mark = text.size < whole.size and store.starts_like(language, whole)
        store.revise(language, if keeps_mark { whole } else { text })
      })
    }
    :confirm(language, span, options) =>
      change(folder, (edit store) => store.confirm(language, span, options.skip_doubtful))
    :unconfirm(language, span) => change(folder, (edit store) => store.unconfirm(language, span))
    :pair(sides) => change(folder, (edit store) => store.pair(sides.en, sides.fr))
    :export(language) => stores.open(folder, :read).text(language)
    :status => report.totals(stores.open(folder, :read).totals())
    :check => {
      stores.open(folder, :read).check()
      "ok\n"
    }
  }
}

fn change<E>(folder: Path, make: fn(edit Store) fails E) -> Text {
  var store = stores.open(folder, :write)
  make(edit store)
  save(store)
}

fn save(take store: Store) -> Text {
  totals = store.totals()
  store.commit()
  report.totals(totals)
}

fn read_document(path: Path) -> Text { io.read_text(path).trim_prefix(byte_order_mark) }

fn passage(argument: Str) -> Text {
  text = system.raw_name_bytes(argument).into_text() else fail TextError.not_utf8
  refuse_blank(text)
  text
}

// An unset shell variable or a pipe whose writer failed mustn't delete anything.
fn refuse_blank(text: Str) {
  if unicode.trim(text).is_empty() { fail TextError.blank }
}

fn complain(exit_code: u8, message: Str) -> u8 {
  io.report(exit_code, "bitext: {system.unquoted_line(message)}")
}

fn main() -> u8 {
  options = cli.read<Options>("bitext") catch e { return cli.report(e) }
  name = options.store.text()
  output = run(options.store.path(), options.command) catch failure {
    return match failure {
      NoSuchSentence(e) =>
        complain(1, "the {e.language.title} text has {report.counted(e.count, "sentence")}")
      InTheWay(e) => complain(1, "a confirmed pairing is in the way: {report.heading(e.confirmed)}")
      NotOneSentence(_) => complain(1, "a correction has to be one sentence")
      TextError(:blank) => complain(2, "the new text is blank")
      TextError(:not_utf8) => complain(2, "TEXT isn't UTF-8")
      OpenError(:no_store) => complain(1, "there is no store at {name}")
      OpenError(:already_exists) => complain(1, "there is already a store at {name}")
      io.Error(e) => complain(3, e.unquoted())
      Damaged(e) => complain(4, "{name} is damaged: {e.detail}")
    }
  }

  io.with_stdout(add => add(output)) catch e {
    return complain(3, "the command is done, but its output was lost: {e.unquoted()}")
  }

  0
}
