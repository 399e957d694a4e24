// Sets a board out as a newspaper chart, from the top down.
import ../rules/board { Board, Row }
import ../words/figures
import ../words/footnote
import ../words/headline
import ../words/marks { marked_name }
import ./picture { Block, Ink, Label, Picture, Role }
import ./wrapping

pub table Length | rows: Size {
  top_5          | 5
  top_10         | 10
  top_15         | 15
}

pub table Width | label: Str | pixels: F64 {
  narrow        | "Narrow"   | 420.0
  wide          | "Wide"     | 660.0
}

pub table Press | label: Str | strong: Ink | plain: Ink {
  color         | "Color"    | :orange     | :tan
  mono          | "Mono"     | :black      | :gray
}

pub data Style { length: Length = :top_10, width: Width = :wide, press: Press = :color }

const margin = 24.0
const row_height = 33.0
const gap_above_extra = 10.0
const names_left = 52.0
const bars_left = 204.0
const room_for_figure = 50.0

// The picture's height grows as each part is added, and so marks where the next one goes.
pub fn lay_out(board: Board, style: Style) -> Picture {
  var page = Picture { width: style.width.pixels, height: margin }
  add_rule(edit page, 4.0, :black)
  page.height += 6.0
  add_text(edit page, :kicker, "MERIDIAN BASKETBALL LEAGUE")
  page.height += 2.0
  add_text(edit page, :headline, headline.headline(board))
  page.height += 4.0
  add_text(edit page, :subhead, headline.subhead(board))
  page.height += 12.0
  for position, row in board.rows() {
    if position == board.listed {
      add_rule(edit page, 1.0, :rule)
      page.height += gap_above_extra
    }

    add_row(edit page, row, board, style.press)
  }

  add_rule(edit page, 1.0, :black)
  page.height += 6.0
  for paragraph in footnote.footnote(board) {
    add_text(edit page, :footnote, paragraph)
    page.height += 3.0
  }

  add_text(edit page, :source, "Source: Meridian Basketball League archive")
  page.height = (page.height + margin - 4.0).ceil()
  page
}

fn add_rule(edit page: Picture, height: F64, ink: Ink) {
  page.blocks.push(Block {
    x: margin,
    y: page.height,
    width: page.width - 2.0 * margin,
    height,
    ink,
  })

  page.height += height
}

fn add_text(edit page: Picture, role: Role, text: Str) {
  room = page.width - 2.0 * margin
  lines = if role == :headline {
    wrapping.balance(text, role.size, room)
  } else {
    wrapping.wrap(text, role.size, room)
  }

  for line in lines {
    page.labels.push(Label { role, text: line, x: margin, y: page.height + role.size })
    page.height += role.size + 3.0
  }
}

fn add_row(edit page: Picture, row: Row, board: Board, press: Press) {
  add_rule(edit page, 1.0, :rule)
  top = page.height
  longest = page.width - margin - room_for_figure - bars_left
  width = (longest * row.score.share_of(board.field[0].score) * 10.0).round() / 10.0
  ink = if board.lights_up(row) { press.strong } else { press.plain }
  page.blocks.push(Block { x: bars_left, y: top + 7.0, width, height: 19.0, ink, is_bar: true })

  figure = figures.figure(row.score, board.choices)
  page.labels.extend([
    Label { role: :place, text: board.place_label(row), x: names_left - 8.0, y: top + 15.0 },
    Label { role: :player, text: marked_name(row), x: names_left, y: top + 15.0 },
    Label {
      role: :career,
      text: "{row.club}, {row.seasons.label()}",
      x: names_left,
      y: top + 28.0,
    },
    Label { role: :figure, text: figure, x: (bars_left + width + 6.0).round(), y: top + 21.5 },
  ])
  page.height += row_height
}
