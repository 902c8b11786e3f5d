// Lays out what's written below the net. Each piece goes below the last, so none has a fixed place.
import markup

// These come in this order, down the page.
pub data Legend {
  entries: List<Entry>,
  verdict: Html,  // This says how well the readings give back the axis.
  answers: List<Html>,
  settings: List<Html>,
  remarks: List<Html>,
}

// A marker or a line, as it's drawn on the net, and what it stands for.
pub type Entry { column: Column, symbol: Html, label: Text }

pub fn Entry.new(column: Column, take symbol: Html, take label: Text) -> Entry {
  Entry { column, symbol, label }
}

pub table Column | x: F64 {
  left           | -335.0
  right          | 30.0
}

// The size is the largest that a line may have. With no size or color, it has the page's.
table Style | size: F64? | color: Str? {
  answer    | none       | none
  setting   | 13.0       | "#5b6770"
  remark    | 15.0       | none
}

const top = 340.0  // The first entries are one spacing below this.
const entry_spacing = 30.0
const gap_below_entries = 14.0
const line_spacing = 24.0
const settings_spacing = 18.0

// The width of the page inside its margins, and of a digit in a wide font whose size is 1.
const text_room = 740.0
const digit_width = 0.64

// Returns the SVG, and the baseline of its last line.
pub fn Legend.lay_out(self) -> (Html, F64) {
  var column_ends = [top, top], group = List<Html>()
  for entry in @entries {
    edit end = column_ends[Int(entry.column)]
    end += entry_spacing
    group.push(entry.at(end))
  }

  var pen = Pen { baseline: max(column_ends[0], column_ends[1]) + gap_below_entries }
  group.push(pen.next_line(line_spacing, :answer, @verdict))
  for words in @answers { group.push(pen.next_line(line_spacing, :answer, words)) }
  for index, words in @settings {
    spacing = if index == 0 { line_spacing } else { settings_spacing }
    group.push(pen.next_line(spacing, :setting, words))
  }

  remarks = @remarks.map(words => pen.next_line(line_spacing, :remark, words))
  ("<g id=\"legend\">\n{group}</g>\n{remarks}", pen.baseline)
}

fn Entry.at(self, y: F64) -> Html {
  """
    <g transform="translate({@column.x} {y})">{@symbol}<text x="22" y="5">{@label}</text></g>

    """
}

// Writes centered lines, one below another.
type Pen { baseline: F64 }

fn Pen.next_line(edit self, spacing: F64, style: Style, words: Html) -> Html {
  @baseline += spacing
  size = style.size.map(usual => size_to_fit(words.text(), usual))
  """
    <text y="{@baseline}" text-anchor="middle" font-size="{size}" fill="{style.color}">{words}</text>

    """
}

// Every digit is needed, so a long line gets a smaller font than usual to fit the page.
fn size_to_fit(words: Str, usual: F64) -> F64 {
  min(usual, (text_room / (F64(words.char_count()) * digit_width)).floor())
}
