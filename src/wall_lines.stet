// Splits a wall's file into lines, each with a keyword and its words.
import ./lengths { Length }

// Which of a file's studs and patches to leave out.
pub type Omission = nothing | one_part(Text) | all_parts

// There's no line number if the problem is that a line is missing.
pub data Invalid { line_number: Int?, problem: Text }

// The word that a line begins with, and what has to follow it.
pub table Keyword | usage: Str {
  indoor          | "CELSIUS, from -45 to 60"
  outdoor         | "CELSIUS, from -273.15 to 1000"
  humidity        | "PERCENT, from 0.01 to 100"
  indoor_film     | "RESISTANCE, from 0 to 10"
  outdoor_film    | "RESISTANCE, from 0 to 10"
  width           | "MM"
  cell            | "MM"
  material        | "NAME CONDUCTIVITY, from 0.0001 to 10000"
  layer           | "MATERIAL MM"
  stud            | "MATERIAL MM at MM [every MM] [as NAME]"
  patch           | "MATERIAL along MM to MM depth MM to MM [as NAME]"
}

pub type Line {
  pub readonly number: Int,
  pub readonly keyword: Keyword,
  pub readonly words: List<Text>,  // Those after the keyword, and before any `as NAME`.
  pub readonly part_name: Text?,
}
  claim (@part_name is not none) == (@keyword is :stud | :patch)

fn Line.new(number: Int, keyword: Keyword, words: [Text]) -> Line {
  if keyword is not (:stud | :patch) { return Line { number, keyword, words, part_name: none } }

  // A material may be called "as" too, so only the end of the line counts.
  [.., "as", name] = words else return Line { number, keyword, words, part_name: "line {number}" }
  if has_control_characters(name) {
    fail Invalid { line_number: number, problem: "a part's name can't have control characters" }
  }

  Line { number, keyword, words: words[..words.size - 2], part_name: name }
}

// A name goes in a report, where a control character could garble the terminal.
pub fn has_control_characters(name: Str) -> Bool {
  name.char_list().any(letter => letter.is_unsafe_to_print())
}

pub fn Line.invalid(self, problem: Text) -> Invalid { Invalid { line_number: @number, problem } }

pub fn Line.misused(self) -> Invalid { @invalid("expected: {@keyword.name} {@keyword.usage}") }

// Reads a setting's number. `check` returns none if it's out of range.
pub fn Line.value<T>(self, check: fn(F64) -> T?) -> T {
  number = @words[0].to_float() else fail @misused()
  check(number) else fail @misused()
}

pub fn Line.length(self, word: Str) -> Length {
  lengths.parse(word)
    else fail @invalid("'{word}' isn't a length from 0 to 100000 mm, with up to three decimals")
}

pub fn kept_lines(text: Str, without: Omission) -> List<Line> {
  // Just the omitted parts' lines are gone, and the rest are in the file's order.
  claim if succeeds {
    split_lines(text) returns given
      and result == match without {
        :nothing => given
        :one_part(name) => given.filter(line => line.part_name != name)
        :all_parts => given.filter(line => line.keyword is not (:stud | :patch))
      }
  }

  var lines = split_lines(text)
  match without {
    :nothing => {}
    :one_part(name) => lines.retain(line => line.part_name != name)
    :all_parts => lines.retain(line => line.keyword is not (:stud | :patch))
  }

  lines
}

// Besides LF and CR LF. An editor may show any of these as the end of a line, and a comment that
// ran on past one would hide the next line.
const other_line_ends: [Str; 6] = ["\r", "\u{b}", "\u{c}", "\u{85}", "\u{2028}", "\u{2029}"]

fn with_line_feeds(text: Str) -> Text {
  var uniform = text.replace("\r\n", "\n")
  for line_end in other_line_ends { uniform = uniform.replace(line_end, "\n") }
  uniform
}

// A comment begins only at the start of a word, since a name may have a # in it.
fn words_before_comment(line: Str) -> List<Text> {
  var words = List<Text>()
  for word in line.words() {
    if word.starts_with("#") { break }
    words.push(word)
  }

  words
}

// Leaves out comments and blank lines.
fn split_lines(text: Str) -> List<Line> {
  var lines = List<Line>()
  for index, line in with_line_feeds(text).lines() {
    words = words_before_comment(line)
    first = words.first() else continue
    keyword = Keyword.from_name(first) else {
      known = Keyword.all.map(each_keyword => each_keyword.name).join(", ")
      fail Invalid { line_number: index + 1, problem: "'{first}' isn't one of {known}" }
    }

    lines.push(Line(index + 1, keyword, words[1..]))
  }

  lines
}
