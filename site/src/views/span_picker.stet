import widgets/range_slider { Range }
import widgets/toasts
import ../records/seasons { Span, all_time, first_year, last_year }
import ../rules/desk { Desk }
import ../session
import ./grip
import ./options { Option, Step }
import ./strip { Strip }

live refused: Span? = if session.offer?.pick is some(:seasons(span)) { span } else { none }

// The slider and the two lists stay on a blocked span while its offer is open, so that she can
// move one end and then the other to get across a gap.
live asked_for = @refused else session.chosen.span

fn ask_for(first: Int, last: Int) {
  claim before Desk.pick(_, picked) {
    picked is :seasons(span) and span.first == first and span.last == last
  }

  session.drag_to(Span.between(first, last) else panic("neither end can pass the other"))
}

fn is_step_key(key: Str) -> Bool { key.starts_with("Arrow") or key.starts_with("Page") }

fn decade(start: Int) -> Span {
  Span.between(max(start, first_year), min(start + 9, last_year))
    else panic("the league played then")
}

pub view SeasonsStep() {
  <Step control={:seasons} title="Seasons" hint="Hatching shows where the records run out.">
    <div class="timeline">
      <Strip refused={@refused}/>
      <Slider/>
    </div>
    <div class="options eras">
      <div class="years" class.refused={@refused is not none}>
        <YearList end={:first}/>
        "to"
        <YearList end={:last}/>
      </div>
      <Option pick={:seasons(all_time)} text="All time"/>
      for start in 1950..=last_year by 10 {
        <Option pick={:seasons(decade(start))} text="{start}s"/>
      }
      <Option pick={:seasons(Span { first: last_year, last: last_year })} text="Last season"/>
    </div>
  </Step>
}

view Slider() {
  var thumbs = Range { low: @asked_for.first, high: @asked_for.last }

  fn place_thumbs() {
    @thumbs = Range { low: @asked_for.first, high: @asked_for.last }
  }

  task follow {
    restart on @asked_for

    place_thumbs()
  }

  <range_slider.Slider
    class="slider"
    aria-label="Span of seasons"
    low_label="First season"
    high_label="Final season"
    min={first_year}
    max={last_year}
    value={edit @thumbs}
    on.input={if grip.is_scrolling() { place_thumbs() } else { ask_for(@thumbs.low, @thumbs.high) }}
    on.change={grip.end_unless_held()}
    on.pointerdown={if event.button == 0 { grip.press(event.id) }}
    on.pointerup={grip.release(:pointer(event.id))}
    on.pointercancel={grip.cancel(:pointer(event.id))}
    on.keydown={if is_step_key(event.key) { grip.hold(:key(event.key)) }}
    // A Mac sends no keyup for a key that comes up while Command is held.
    on.keyup={if event.key == "Meta" { grip.release_keys() } else { grip.release(:key(event.key)) }}
    on.focusout={grip.release_keys()}
  />
}

table End | label: Str {
  first   | "From"
  last    | "To"
}

// Choosing one end never moves the other. If the year can't be had, this only says why.
fn move_end(end: End, year: Int) {
  (first, last) = if end == :first { (year, @asked_for.last) } else { (@asked_for.first, year) }
  if not all_time.has(year) {
    return turn_down("The seasons run from {first_year} to {last_year}.")
  }

  if first <= last { return ask_for(first, last) }
  turn_down(match end {
    :first => "“From” can’t be after “To”, which is {last}."
    :last => "“To” can’t be before “From”, which is {first}."
  })
}

fn turn_down(reason: Str) {
  toasts.show("Your seasons haven’t changed. {reason}", kind: :warning)
}

// How many years a key moves a closed list toward the other end.
table stride(end: End, key: Str) -> Int {
  :first | "ArrowDown" or "ArrowRight" => 1
  :first | "PageDown"                  => 3
  :first | "End"                       => all_time.size()
  :last  | "ArrowUp" or "ArrowLeft"    => 1
  :last  | "PageUp"                    => 3
  :last  | "Home"                      => all_time.size()
  _      | _                           => 0
}

// The browser would take the first digits of a year for a choice, so a closed list reads them
// itself. An open one keeps its keys from the page. It has every year, even those past the other
// end, so that typing one of those can't land on a different one.
view YearList(end: End) {
  var typed = ""
  live year: Int = if end == :first { @asked_for.first } else { @asked_for.last }
  live other: Int = if end == :first { @asked_for.last } else { @asked_for.first }

  // A typed year ends after a second's pause. The pause ends an arrow's hold too, since a list that
  // has opened keeps the keyup to itself.
  action hold_until_pause() {
    restart if running

    grip.hold(:typing)
    await sleep(1s)
    finish()
  }

  fn finish() {
    if @typed != "" and typed_year() is none { turn_down("A year has four digits.") }
    @typed = ""
    grip.release(:typing)
  }

  fn typed_year() -> Int? {
    if @typed.size == 4 { @typed.parse_digits(10) } else { none }
  }

  // The chart follows at the fourth digit, and goes back if there's a fifth.
  fn type_in(character: Str) {
    if @typed == "" { finish() }
    if typed_year() is not none { grip.cancel(:typing) }
    @typed.add(character)
    hold_until_pause()
    if typed_year() is some(whole) { move_end(end, whole) }
  }

  fn hear(key: KeyEvent) {
    is_shortcut = key.ctrl or key.alt or key.meta
    if key.key.char_count() == 1 and key.key != " " and not is_shortcut {
      key.prevent_default()
      return type_in(key.key)
    }

    if key.key == "Shift" { return }
    if @typed != "" or (is_step_key(key.key) and not key.repeat) { finish() }
    if is_step_key(key.key) { hold_until_pause() }

    // A step stops at the other end, as if the list ended there.
    if stride(end, key.key) >= @asked_for.size() and not (is_shortcut or key.shift) {
      key.prevent_default()
      if @year != @other { pick(@other) }
    }
  }

  fn pick(wanted: Int) {
    move_end(end, wanted)
    grip.end_unless_held()
  }

  <select
    aria-label={end.label}
    value={@year}
    on.change={pick(value)}
    on.keydown={hear(event)}
    on.keyup={if is_step_key(event.key) and @typed == "" { finish() }}
    on.focusout={
      hold_until_pause.stop()
      finish()
    }
  >
    for listed in first_year..=last_year {
      <option
        value={listed}
        class.beyond={if end == :first { listed > @other } else { listed < @other }}
      >
        "{listed}"
      </option>
    }
  </select>
}
