// A chart as plain boxes and lines of text. The page and the exported files all draw from this.

pub table Ink | color: Literal {
  paper       | "#ffffff"
  black       | "#1a1a1a"
  soft        | "#595959"
  rule        | "#dddddd"
  gray        | "#b3b3b3"
  tan         | "#d9c3a5"
  orange      | "#c8450c"
}

pub type Align = start | end

// These two faces, or others with the same widths, are on nearly every machine.
pub const serif: Literal = "'Times New Roman', 'Liberation Serif', Times, serif"
pub const sans: Literal = "Arial, 'Liberation Sans', Helvetica, sans-serif"

pub table Role | font: Literal | size: F64 | weight: Int | align: Align | ink: Ink {
  kicker       | sans          | 11.0      | 700         | :start       | :soft
  headline     | serif         | 30.0      | 700         | :start       | :black
  subhead      | sans          | 15.0      | 400         | :start       | :soft
  place        | sans          | 12.0      | 400         | :end         | :soft
  player       | sans          | 13.5      | 700         | :start       | :black
  career       | sans          | 10.5      | 400         | :start       | :soft
  figure       | sans          | 13.5      | 700         | :start       | :black
  footnote     | sans          | 11.0      | 400         | :start       | :black
  source       | sans          | 10.0      | 400         | :start       | :soft
}

// `y` is the baseline.
pub data Label { role: Role, text: Text, x: F64, y: F64 }

pub data Block { x: F64, y: F64, width: F64, height: F64, ink: Ink, is_bar: Bool = false }

pub data Picture { width: F64, height: F64, blocks: List<Block> = [], labels: List<Label> = [] }
