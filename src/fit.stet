// Judges one message, in one language, in one box.
part proofs/verdict, proofs/fit

import ./blank { Blank, Value }
import ./font { FontStack, Metrics, chars_of }
import ./layout { TextBox }
import ./message { Message, Part }
import ./phrase { Token }
import ./seam { Seam }
import ./search { Draft, Stretch }
import ./steps { Room, Step, Stop }
import ./wrap { Line }

// What a language shows for a message, once its fallbacks have been consulted.
pub type Wording = no_text | undefined_blanks(List<Text>) | found(Template)

// `blanks` has the definition of each of `message.blanks`, in the same order.
pub data Template { message: Frozen<Message>, blanks: List<Frozen<Blank>> }

pub spec fn Template.may_draw(self, letter: Char) -> Bool {
  (any word in @message.words { word.may_draw(letter) })
    or any blank in @blanks { blank.may_draw(letter) }
}

pub fn Wording.letters(self) -> List<Char> {
  if self is :found(template) { template.letters() } else { [] }
}

// Every letter that may be drawn, with any values in the blanks.
pub fn Template.letters(self) -> List<Char> {
  claim every letter: Char { result.has(letter) == @may_draw(letter) }

  var letters = List<Char>()
  add_letters(edit letters, @message.letters)
  for blank in @blanks { add_letters(edit letters, blank.letters) }

  letters
}

spec fn has_no_repeats(letters: [Char]) -> Bool {
  every i in 0..letters.size {
    every j in 0..i { letters[i] != letters[j] }
  }
}

fn add_letters(edit letters: List<Char>, more: [Char]) {
  proved require has_no_repeats(letters)
  claim has_no_repeats(letters)
  claim every each: Char {
    letters.has(each) == ((old letters).has(each) or more.has(each))
  }

  for letter in more {
    // The list can't outgrow Unicode. The proof in findings.stet needs this call to always return.
    proof pigeonhole_in_range(letters, each => Int(each), 0, 0x110000)
    letters.push_unique(letter)
  }
}

// All that a verdict depends on. `font` is the one that's chosen for this language and box, and
// `metrics` is none if it has no file.
pub data Job { wording: Wording, box: TextBox, font: Text, metrics: Metrics? }

// Names the fonts, as in " (sans+gothic)", unless the box's own is the only one.
fn Job.font_note(self, lenders: [Text]) -> Text {
  if @font == @box.font and lenders.is_empty() { return "" }
  " ({([@font] + lenders).join("+")})"
}

// A problem stays the same one while its fault does, even if its details change.
pub type Fault = no_text | undefined_blank(Text) | no_font | missing_letter(Char) | overflow
pub data Problem { fault: Fault, details: Text }

// Describes a fault whose details are no longer known.
pub fn Fault.summary(self) -> Text {
  match self {
    :no_text => "no text"
    :undefined_blank(name) => "no values for the blank \{{name}}"
    :no_font => "no font"
    :missing_letter(letter) => "missing letter {font.letter_name(letter)}"
    :overflow => "overflow"
  }
}

pub fn judge(job: Job) -> List<Problem> {
  // Each fault is listed if it's really there, and only then.
  claim every font: FontStack? {
    if job.is_set_in(font) {
      every fault: Fault {
        mentions(result, fault) == is_at_fault(job.wording, job.box, font, fault)
      }
    }
  }

  template = match job.wording {
    :no_text => return [Problem { fault: :no_text, details: "no text, here or in a fallback" }]
    :undefined_blanks(names) => return names.map(name => Problem {
      fault: :undefined_blank(name),
      details: "no values for the blank \{{name}}",
    })
    :found(found) => found
  }

  metrics = job.metrics else return [no_font(job.font)]
  if metrics.absent is some(name) { return [no_font(name)] }

  var problems = metrics.missing().map(letter => Problem {
    fault: :missing_letter(letter),
    details: "missing letter {font.letter_name(letter)} in {job.font}",
  })

  if template.overflow(metrics, job.box) is some((size, drawn)) {
    room = "{job.box.width}x{job.box.height}{job.font_note(metrics.lenders)}"
    problems.push(Problem { fault: :overflow, details: "overflow, {size} px in {room}: {drawn}" })
  }

  problems
}

fn no_font(name: Str) -> Problem { Problem { fault: :no_font, details: "no font {name}" } }

// If some values overflow, returns the size that they take and their lines, for the report.
fn Template.overflow(self, metrics: Metrics, box: TextBox) -> (Text, Text)? {
  claim every font: FontStack {
    if metrics.is_from(font) and metrics.line_height == @line_height(font) {
      (result is none) == @always_fits(font, box)
    }
  }

  contenders = @blanks.map(blank => blank.contenders(metrics))
  passages = @passages()
  room = Room { width: box.width, lines: box.height / metrics.line_height }
  draft = measure(passages, contenders, metrics)
  found = draft.overflow(room) else {
    // The lines that hold the contenders would hold any other values.
    prove every font: FontStack {
      if metrics.is_from(font) and metrics.line_height == @line_height(font) {
        @always_fits(font, box)
      }
    } by {
      all_fit(self, passages, contenders, draft, room, font, box)
    }

    return none
  }

  values = List.filled_by(contenders.size, at => contenders[at][found.picks[at]])
  prove every font: FontStack {
    if metrics.is_from(font) and metrics.line_height == @line_height(font) {
      @allows(values) and not @fits(values, font, box)
    }
  } by {
    picks_overflow(self, passages, contenders, draft, found.picks, values, room, font, box)
  }

  width = found.lines.map(line => line.width).max() else panic("no lines would have fitted")
  height = found.lines.size * Int(metrics.line_height)
  ("{width}x{height}", draw(passages.flat_map(passage => passage.tokens(values)), found.lines))
}

// A blank has its position among the message's blanks, and each of its phrases as it's split here.
type Passage = fixed(Token) | blank(Size, List<List<Token>>)

// The message, with every place where a line may end.
fn Template.passages(self) -> List<Passage> {
  claim @lays_out(result, @settled().words, [])

  var passages = List<Passage>()
  settled = @settled()
  passages.reserve(2 * settled.words.size)
  for at, word in settled.words {
    for count, part in word.parts {
      invariant @lays_out(passages, settled.words[..at], word.parts[..count])

      passages.push(match part {
        :letters(letters) => :fixed(:letters(letters))
        :blank(name, start) => @split_blank(name, start)
      })
    }

    passages.push(:fixed(:stop(word.gap, word.ending)))
  }

  passages
}

// Types each phrase in where the blank starts, to see which of its spaces allow a break.
fn Template.split_blank(self, name: Text, start: Seam) -> Passage {
  claim result is :blank(position, _) and @message.blanks.find(name) == position

  at = @position_of(name)
  :blank(at, @blanks[at].phrases.map(phrase => {
    phrase.tokens(into => @may_break_at(start.filled(name, phrase.outline, into)))
  }))
}

// The message, joined at each seam where some value wouldn't let a line break. So the breaks
// outside the blanks are the same for all values.
pub fn Template.settled(self) -> Frozen<Message> {
  if @message.words.all(word => @may_break_after(word)) { return @message }
  Frozen.of(@message.joined(word => @may_break_after(word)))
}

fn Template.may_break_after(self, word: message.Word) -> Bool {
  @may_break_at(word.seam else return true)
}

// Tries every choice of values for the seam's blanks.
fn Template.may_break_at(self, open: Seam) -> Bool {
  name = open.nearest_blank() else return open.may_break()
  filled = @blanks[@position_of(name)].outlines.map(value => open.filled(name, value))

  // Many values differ only out of the break's reach, and would multiply the next blank's work.
  Set.of(filled).all(each => @may_break_at(each))
}

fn Template.position_of(self, blank: Text) -> Size {
  @message.blanks.find(blank) else panic("blanks are listed")
}

// `contenders` has the values to try for each blank.
fn measure(passages: [Passage], contenders: [List<Value>], metrics: Metrics) -> Draft {
  proved require every values in contenders { values.size > 0 }
  claim result.is_complete()
  claim every font: FontStack {
    if metrics.is_from(font) { is_draft_of(passages, contenders, font, result) }
  }

  stretches = passages.map(passage => passage.measure(contenders, metrics))
  Draft { stretches, counts: contenders.map(values => values.size) }
}

fn Passage.measure(self, contenders: [List<Value>], metrics: Metrics) -> Stretch {
  claim if result is :blank(at, values) {
    at < contenders.size and values.size == contenders[at].size
  }

  claim every font: FontStack {
    if metrics.is_from(font) { @is_measured_as(contenders, font, result) }
  }

  match self {
    :fixed(token) => :fixed(step_for(token, metrics))
    :blank(at, phrases) =>
      :blank(at, contenders[at].map(value => steps_for(value, phrases, metrics)))
  }
}

fn steps_for(value: Value, phrases: [List<Token>], metrics: Metrics) -> List<Step> {
  claim every font: FontStack {
    if metrics.is_from(font) { are_sizes_of(split(value, phrases), font, result) }
  }

  at = value.phrase else return [:ink(metrics.width(value.text))]
  phrases[at].map(token => step_for(token, metrics))
}

fn step_for(token: Token, metrics: Metrics) -> Step {
  claim every font: FontStack {
    if metrics.is_from(font) { is_size_of(token, font, result) }
  }

  match token {
    :letters(letters) => :ink(metrics.width(letters))
    :stop(gap, ending) => :stop(Stop {
      gap: metrics.width(gap),
      hyphen: if ending is :soft_hyphen { metrics.letter_width('-') } else { 0 },
      ends_line: ending is :must_break,
    })
  }
}

// `values` has a value for each blank.
fn Passage.tokens(self, values: [Value]) -> List<Token> {
  match self {
    :fixed(token) => [token]
    :blank(at, phrases) => if values[at].phrase is some(phrase) {
      phrases[phrase]
    } else {
      [:letters(values[at].text)]
    }
  }
}

// As in `"Rear left" / "door open"`.
fn draw(tokens: [Token], lines: [Line]) -> Text {
  var text = "\"", words = 0, line = 0
  for token in tokens {
    match token {
      :letters(letters) => text.add(letters)
      :stop(gap, ending) => {
        words += 1
        if words < lines[line].end {
          text.add(gap)
          continue
        }

        if ending is :soft_hyphen { text.add("-") }
        line += 1
        text.add(if line < lines.size { "\" / \"" } else { "\"" })
      }
    }
  }

  text
}
