import browser
import icons { Icon }
import widgets/menus
import widgets/toasts
import ../print/formats
import ../print/picture { Ink, Picture }
import ../session

// This gives the wide chart about 300 dots to the inch, at six and a half inches.
const png_scale = 3.0

pub view ExportMenu() {
  <menus.Menu class="primary small end">
    view label() { <Icon name={icons.download}/>"Export" }
    <menus.MenuItem on.click={save(formats.svg(session.picture), "svg", "image/svg+xml")}>
      "SVG for print"
    </menus.MenuItem>
    <menus.MenuItem on.click={save_png()}>"PNG for the web"</menus.MenuItem>
    <menus.MenuItem on.click={save(formats.spreadsheet(session.chart), "csv", "text/csv")}>
      "CSV for a spreadsheet"
    </menus.MenuItem>
    <menus.MenuItem on.click={copy_text()}>"Copy as text"</menus.MenuItem>
  </menus.Menu>
}

fn save(text: Str, extension: Str, content_type: Str) {
  Files.download(
    Files.from_bytes(formats.file_name(session.chart, extension), content_type, text.bytes)
  )
}

action copy_text() {
  queue if running

  if await Clipboard.write(formats.plain_text(session.chart)) {
    toasts.show("Copied the headline, the ranking and the footnote.", kind: :success)
  } else {
    toasts.show("This browser wouldn’t copy it.", kind: :error)
  }
}

action save_png() {
  overlap if running

  // The name is taken before the wait, since the chart may change during it.
  name = formats.file_name(session.chart, "png")
  canvas = OffscreenCanvas(session.picture.width * png_scale, session.picture.height * png_scale)
  pen = canvas.get_context("2d")
    else return toasts.show("This browser can’t make a PNG.", kind: :error)
  paint(pen, session.picture)
  image = await canvas.convert_to_blob(type: "image/png")
  Files.download(File([image], name, type: "image/png"))
}

fn paint(pen: OffscreenCanvasRenderingContext2D, drawing: Picture) {
  pen.scale(png_scale, png_scale)
  pen.fill_style = Ink.paper.color
  pen.fill_rect(0, 0, drawing.width, drawing.height)
  for block in drawing.blocks {
    pen.fill_style = block.ink.color
    pen.fill_rect(block.x, block.y, block.width, block.height)
  }

  for label in drawing.labels {
    pen.fill_style = label.role.ink.color
    pen.font = "{label.role.weight} {label.role.size}px {label.role.font}"
    pen.text_align = if label.role.align == :end { :end } else { :start }
    pen.fill_text(label.text, label.x, label.y)
  }
}
