// One line of a plan file, such as `address shop.example lifetime=1d on=ns1,ns2`.

import ./plan { Gap, Percent }
import ./times { Seconds }

// What's wrong with a line, in words for the plan's author.
pub data Mistake { message: Text }

// Each setting is removed as it's read, so any that are left at the end are unknown.
pub type Line { pub readonly keyword: Text, subject: Text?, settings: Map<Text, Text> }

// Returns none for a line that's blank, or only a comment.
pub fn parse(text: Str) -> Line? {
  words = text.cut('#').0.words().list()
  keyword = try words.first()
  var line = Line { keyword, subject: none, settings: Map() }
  for at, word in words[1..] {
    match word.cut('=') {
      (key, some(value)) => if line.settings.put(key, value) is not none {
        fail Mistake { message: "{key}= is given twice" }
      }
      (_, none) if at == 0 => line.subject = word
      else => fail Mistake { message: "expected KEY=VALUE, but found {word}" }
    }
  }

  line
}

// Returns the name that follows the keyword.
pub fn Line.name(edit self) -> Text {
  checked_name(@subject.take() else fail Mistake { message: "{@keyword} needs a name" })
}

pub fn Line.has(self, key: Str) -> Bool { @settings.has(key) }

pub fn Line.text(edit self, key: Str) -> Text {
  @settings.swap_remove(key) else fail Mistake { message: "{@keyword} needs {key}=" }
}

// Returns the names in a list such as `ns1,ns2`.
pub fn Line.names(edit self, key: Str) -> List<Text> {
  text = @text(key)
  names = text.split(',').map(name => checked_name(name))
  if Set.of(names).size < names.size { fail Mistake { message: "{key}= repeats a name" } }
  names
}

// The setting is required unless it has a default.
pub fn Line.length(edit self, key: Str, default: Seconds? = none) -> Seconds {
  if not @has(key) and default is some(length) { return length }

  times.parse(@text(key)) else fail Mistake {
    message: "{key}= takes whole seconds, as in 90s, 1h30m or 2d, up to {times.longest}s",
  }
}

pub fn Line.gap(edit self, key: Str, default: Gap) -> Gap {
  Gap.of(@length(key, default)) else fail Mistake { message: "{key}= has to be 1s or more" }
}

pub fn Line.percent(edit self, key: Str, default: Percent) -> Percent {
  if not @has(key) { return default }

  text = @text(key)
  if text.strip_suffix("%")?.to_int() is some(number) and Percent.of(number) is some(percent) {
    return percent
  }

  fail Mistake { message: "{key}= takes a whole percentage, from 0% to 100%" }
}

// Fails if any part of the line hasn't been read.
pub fn Line.finish(self) {
  if @subject is some(name) {
    fail Mistake { message: "expected KEY=VALUE, but found {name}" }
  }

  if @settings.keys().first() is some(key) {
    fail Mistake { message: "{@keyword} has no setting {key}=" }
  }
}

// As in DNS, the case of ASCII letters and a final dot make no difference.
fn checked_name(text: Str) -> Text {
  name = text.trim_suffix(".")
  if name.is_empty() { fail Mistake { message: "a name is empty" } }
  if name.has(',') or name.char_list().any(c => c.is_unsafe_to_print()) {
    fail Mistake { message: "a name can't have a comma or a control character" }
  }

  name.lower_ascii()
}
