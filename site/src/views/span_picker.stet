import widgets/range_slider { Range }
import ../records/seasons { Span, all_time, first_year, last_year }
import ../rules/desk { Desk }
import ../session
import ./grip
import ./options { Option, Step }
import ./strip { Strip }

live refused: Span? = if session.offer?.pick is some(:seasons(span)) { span } else { none }

// The slider and the two lists stay on a blocked span while its offer is open, so that she can
// move one end and then the other to get across a gap.
live asked_for = @refused else session.chosen.span

fn ask_for(first: Int, last: Int) {
  claim before Desk.pick(_, picked) {
    picked is :seasons(span) and span.first == first and span.last == last
  }

  session.slide_to(Span.between(first, last) else panic("neither end can pass the other"))
}

fn is_step_key(key: Str) -> Bool { key.starts_with("Arrow") or key.starts_with("Page") }

fn decade(start: Int) -> Span {
  Span.between(max(start, first_year), min(start + 9, last_year))
    else panic("the league played then")
}

pub view SeasonsStep() {
  <Step control={:seasons} title="Seasons" hint="Hatching shows where the records run out.">
    <div class="timeline">
      <Strip refused={@refused}/>
      <Slider/>
    </div>
    <div class="options eras">
      <YearLists/>
      <Option pick={:seasons(all_time)} text="All time"/>
      for start in 1950..=last_year by 10 {
        <Option pick={:seasons(decade(start))} text="{start}s"/>
      }
      <Option pick={:seasons(Span { first: last_year, last: last_year })} text="Last season"/>
    </div>
  </Step>
}

view Slider() {
  var thumbs = Range { low: @asked_for.first, high: @asked_for.last }

  fn place_thumbs() {
    @thumbs = Range { low: @asked_for.first, high: @asked_for.last }
  }

  task follow {
    restart on @asked_for

    place_thumbs()
  }

  <range_slider.Slider
    class="slider"
    aria-label="Span of seasons"
    low_label="First season"
    high_label="Final season"
    min={first_year}
    max={last_year}
    value={edit @thumbs}
    on.input={if grip.is_scrolling() { place_thumbs() } else { ask_for(@thumbs.low, @thumbs.high) }}
    on.change={grip.end_unless_held()}
    on.pointerdown={if event.button == 0 { grip.press(event.id) }}
    on.pointerup={grip.release(:pointer(event.id))}
    on.pointercancel={grip.cancel(:pointer(event.id))}
    on.keydown={if is_step_key(event.key) { grip.hold(:key(event.key)) }}
    // A Mac sends no keyup for a key that comes up while Command is held.
    on.keyup={if event.key == "Meta" { grip.release_keys() } else { grip.release(:key(event.key)) }}
    on.focusout={grip.release_keys()}
  />
}

// Neither list goes past the other, so choosing one end never moves the other.
view YearLists() {
  // A list moves at each digit of a year, and starts on a new year after a second's pause. The
  // pause ends an arrow's hold too, since a list that has opened keeps the keyup to itself.
  action hold_until_pause() {
    restart if running

    grip.hold(:typing)
    await sleep(1s)
    grip.release(:typing)
  }

  <div
    class="years"
    class.refused={@refused is not none}
    on.change={grip.end_unless_held()}
    on.keydown={
      if is_step_key(event.key) and not event.repeat { grip.release(:typing) }
      if is_step_key(event.key) or event.key.to_int() is not none { hold_until_pause() }
    }
    on.keyup={if is_step_key(event.key) { grip.release(:typing) }}
    on.focusout={grip.release(:typing)}
  >
    <select
      aria-label="From"
      value={Int(@asked_for.first)}
      on.change={ask_for(value, @asked_for.last)}
    >
      for year in first_year..=@asked_for.last { <option value={year}>"{year}"</option> }
    </select>
    "to"
    <select
      aria-label="To"
      value={Int(@asked_for.last)}
      on.change={ask_for(@asked_for.first, value)}
    >
      for year in @asked_for.first..=last_year { <option value={year}>"{year}"</option> }
    </select>
  </div>
}
