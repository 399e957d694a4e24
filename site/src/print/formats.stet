// The chart as files. Each has the footnote in it, so the figures never travel without their terms.
import csv
import markup
import ../rules/board { Board }
import ../words/figures
import ../words/footnote { footnote }
import ../words/headline { headline, subhead }
import ../words/marks { marked_name }
import ./picture { Block, Ink, Label, Picture }

pub fn svg(drawing: Picture) -> Text {
  (width, height) = (drawing.width, drawing.height)
  image: Html = """
    <svg xmlns="http://www.w3.org/2000/svg" width="{width}" height="{height}" viewBox="0 0 {width} {height}">
    <rect width="100%" height="100%" fill="{Ink.paper.color}"/>
    {drawing.blocks.map(svg_block)}
    {drawing.labels.map(svg_label)}
    </svg>
    """
  image.xml()
}

fn svg_block(block: Block) -> Html {
  """
    <rect x="{block.x}" y="{block.y}" width="{block.width}" height="{block.height}" fill="{block.ink.color}"/>
    """
}

fn svg_label(label: Label) -> Html {
  role = label.role
  """
    <text x="{label.x}" y="{label.y}" font-family="{role.font}" font-size="{role.size}"
      font-weight="{role.weight}" text-anchor="{role.align.name}" fill="{role.ink.color}">{label.text}</text>
    """
}

pub fn plain_text(board: Board) -> Text {
  rows = board.rows().map(
    row => "{board.place_label(row)}. {marked_name(row)}, {figures.figure(row.score, board.choices)}"
  )
  ([headline(board), subhead(board), ""] + rows + [""] + footnote(board)).join("\n")
}

pub fn spreadsheet(board: Board) -> Text {
  var sheet = csv.Writer.for_people(',')
  sheet.write_row(["Place", "Player", "Club", "Seasons", subhead(board)])
  for row in board.rows() {
    figure = figures.figure(row.score, board.choices)
    sheet.write_row([
      board.place_label(row),
      marked_name(row),
      row.club,
      row.seasons.label(),
      figure,
    ])
  }

  for paragraph in footnote(board) { sheet.write_row([paragraph, "", "", "", ""]) }

  // Excel needs this mark to read the file as UTF-8.
  "\u{feff}{sheet.take_text()}"
}

pub fn file_name(board: Board, extension: Str) -> Text {
  choices = board.choices
  "{choices.measure.name}-{choices.rate.name}-{choices.span.first}-{choices.span.last}.{extension}"
}
