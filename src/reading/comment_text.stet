// Separates a comment into stock agreement, quoted text, facts, error traces and remaining prose.
import json { Json }
import ../fact { Fact, are_textual, merged }
import ./checklist {
  begins_with_unticked_box, ItemLine, unticked_item_in_code, unticked_item_in_text, without_tick,
}
import ./fences
import ./hidden_text
import ./questions
import ./quotes { innermost, is_quote, unquoted }
import ./sentences
import ./traces { find_error }

// `agreement` has the stock sentences, whose versions and platforms are also among the facts.
pub data Parts {
  agreement: List<Text> = [],
  quotes: List<Text> = [],
  traces: List<Text> = [],
  prose: List<Text> = [],
}

pub Parts is Json

// What the writer's own stock sentences say between them, leaving out prose and quotes.
pub data Stock { agrees: Bool = false, persists: Bool = false, facts: Set<Fact> = Set() }

// All that the reader finds in a comment, from which its reading is made when it's posted. `agrees`
// is true if the writer says anywhere that they have the bug, even in prose.
pub data Findings {
  parts: Parts = Parts {},
  facts: List<Fact> = [],
  agrees: Bool = false,
  stock: Stock = Stock {},
  quoted_prose: List<Text> = [],
}

// Each fact is listed once, and as reported if any part of the comment reports it. `library` is the
// name of the library that the threads are about, or "".
pub fn separate(body: Str, library: Str) -> Findings {
  claim are_textual(result.facts)

  // A quote reports nothing and agrees with nothing, and none of the writer's own reports is lost.
  claim if read_with_hidden(body.lines(), library) returns own {
    result.agrees == own.agrees
      and result.stock == own.stock
      and result.parts == own.parts
      and every fact: Fact {
        if fact.stance is :reported { result.facts.has(fact) == own.facts.has(fact) }
      }
  }

  var found = read_with_hidden(body.lines(), library)
  spec before = found
  for quote in found.parts.quotes {
    invariant are_textual(found.facts)
    invariant every fact: Fact {
      if fact.stance is :reported { found.facts.has(fact) == before.facts.has(fact) }
    }

    lines = quote.lines().map(innermost)
    var quoted = read_lines(lines, library)
    found.facts += quoted.facts.map(Fact.as_mention)

    // A quote hides no facts, but its prose is cut up as the original's was, so that it's found.
    if quote.contains(hidden_text.opening) { quoted = read_with_hidden(lines, library) }
    found.quoted_prose += quoted.parts.prose
  }

  found.facts = merged(found.facts)
  found
}

// Reads the lines as if their hidden text weren't there, and then adds that as prose.
fn read_with_hidden(lines: [Str], library: Str) -> Findings {
  claim are_textual(result.facts)

  // Hidden text reports nothing, agrees with nothing and has no trace.
  claim if hidden_text.split(lines) returns text
      and read_lines(text.shown.map(line => line[..]), library) returns shown {
    result.agrees == shown.agrees
      and result.stock == shown.stock
      and result.parts.traces == shown.parts.traces
      and every fact: Fact {
        if fact.stance is :reported { result.facts.has(fact) == shown.facts.has(fact) }
      }
  }

  text = hidden_text.split(lines)
  var found = read_lines(text.shown.map(line => line[..]), library)
  found.facts = mentions_in(text.hidden.join("\n"), library) + found.facts
  for inside in text.hidden {
    found.parts.prose += sentences_of("{hidden_text.opening}{inside}{hidden_text.closing}")
  }

  found
}

// Reads the writer's own text, and sets the quotes aside.
fn read_lines(lines: [Str], library: Str) -> Findings {
  claim are_textual(result.facts)

  var found = Findings {}, rest = lines
  while rest.first() is some(written) {
    line = without_tick(written)
    if fences.block_after(written, rest[1..]) is some((code, size)) {
      found.add_code(code, library)
      rest = rest[size + 1..]
    } else if is_quote(line) {
      quote = leading(rest, is_quote)
      found.parts.quotes.push(quote.map(unquoted).join("\n"))
      rest = rest[quote.size..]
    } else if unticked_item_in_text(line, rest[1..]) is some(item) {
      found.add_unticked(item, library)
      rest = rest[item.size..]
    } else if find_error(line.trim()) is some((before, message, after)) {
      frames = leading(rest[1..], continues_trace)
      found.add_sentences(questions.without_error(line, before, after), library)
      found.add_trace(([message] + frames).join("\n"))
      rest = rest[frames.size + 1..]
    } else {
      found.add_sentences(line, library)
      rest = rest[1..]
    }
  }

  found
}

// The lines before the first that doesn't belong, without their ticked boxes.
fn leading(lines: [Str], belongs: fn(Str) -> Bool) -> List<Str> {
  size = lines.find_where(line => not belongs(without_tick(line))) else lines.size
  lines[..size].map(line => without_tick(line))
}

fn continues_trace(line: Str) -> Bool {
  not is_quote(line) and not begins_with_unticked_box(line) and traces.is_trace_line(line.trim())
}

// A code block is one trace if it has an error in it. Otherwise it's prose, unless it only lists
// versions and platforms. Its unticked items are read apart from the rest. An unticked box with no
// list mark is no item, but a block that has one is no plain list either.
fn Findings.add_code(edit self, block: [Str], library: Str) {
  claim if are_textual(old @facts) { are_textual(@facts) }

  lines = block.filter(line => unticked_item_in_code(line) is none)
  if lines.any(line => find_error(line.trim()) is not none) {
    @add_trace(lines.join("\n"))
  } else if not lines.any(line => begins_with_unticked_box(line))
      and lines.all(line => line.is_blank() or sentences.read(line, library).is_stock) {
    for line in lines { @add_sentences(line, library) }
  } else {
    @parts.prose.push(lines.join("\n"))
  }

  @add_unticked(block.filter_map(line => unticked_item_in_code(line)), library)
}

// Whatever an unticked item says, it isn't what its writer is saying.
fn Findings.add_unticked(edit self, lines: [ItemLine], library: Str) {
  claim if are_textual(old @facts) { are_textual(@facts) }
  claim every fact in @facts { (old @facts).has(fact) or fact.stance is :mentioned }
  claim @agrees == old @agrees and identical(@stock, old @stock)

  for line in lines {
    match line {
      :words(written, text) => {
        @parts.prose += sentences_of(written)
        @facts += mentions_in(text, library)
      }
      :frame(frame) => @parts.prose.push(frame)
    }
  }
}

fn sentences_of(text: Str) -> List<Text> {
  text.lines().flat_map(line => sentences.split(line).map(sentence => copy sentence))
}

// The versions and platforms that a text names, whatever it says of them.
fn mentions_in(text: Str, library: Str) -> List<Fact> {
  claim are_textual(result)
  claim every fact in result { fact.stance is :mentioned }

  var facts = List<Fact>()
  for sentence in sentences_of(text) {
    facts += sentences.read(sentence, library).facts.map(Fact.as_mention)
  }

  facts
}

fn Findings.add_trace(edit self, take text: Text) {
  @facts.push(Fact { kind: :trace, name: traces.name(text), stance: :reported })
  @parts.traces.push(text)
}

fn Findings.add_sentences(edit self, line: Str, library: Str) {
  claim if are_textual(old @facts) { are_textual(@facts) }

  for text in sentences.split(line) {
    sentence = sentences.read(text, library)
    if sentence.is_stock {
      @parts.agreement.push(text)
      @stock.agrees = @stock.agrees or sentence.agrees
      @stock.persists = @stock.persists or sentence.persists
      @stock.facts.extend(sentence.facts)
    } else {
      @parts.prose.push(text)
    }

    @agrees = @agrees or sentence.agrees
    @facts += sentence.facts
  }
}
