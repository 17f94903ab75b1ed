// The sections of which the preview and the report are made. A file's name or a train may hold
// control characters. Callers pass such text as it is, and a Section makes it safe to print.
import printf
import ./calendar { Day }

pub type Section { text: Text }

fn assemble(title: Str, safe_details: [Text], days: [Day]) -> Section {
  var text = "{printf.replace_control_chars(title)}\n"
  for row in safe_details { text.add("  {row}\n") }
  for period in calendar.summarize(days) { text.add("  on {period}\n") }
  Section { text }
}

// The days have to be in order.
pub fn Section.new(title: Str, details: [Text] = [], days: [Day] = []) -> Section {
  assemble(title, details.map(row => printf.replace_control_chars(row)), days)
}

// An approval rests on the text alone, so no two trains may look the same in it. That rules out
// `replace_control_chars`, which has one sign for them all.
fn escaped(train: Str) -> Text {
  var shown = ""
  for char in train.replace(`\u{`, `\u{5c}u{`).chars {
    if char.is_unsafe_to_print() and char != '\t' {
      shown.add("\\u\{{Int(char).hex(1)}}")
    } else {
      shown.push_char(char)
    }
  }

  shown
}

pub fn Section.of_trains(title: Str, gone: [Text], added: [Text], days: [Day]) -> Section {
  trains = gone.map(train => "- {escaped(train)}") + added.map(train => "+ {escaped(train)}")
  assemble(title, trains, days)
}

// There's a blank row between one section and the next.
pub fn join(sections: [Section]) -> Text { sections.map(section => section.text[..]).join("\n") }

pub fn count_of(days: [Day]) -> Text { days.size.with_noun("day", "days") }
