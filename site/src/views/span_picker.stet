import widgets/range_slider { Range }
import ../records/seasons { Span, all_time, first_year, last_year }
import ../rules/desk { Desk }
import ../session
import ./options { Option, Step }
import ./strip { Strip }

live refused: Span? = if session.offer?.pick is some(:seasons(span)) { span } else { none }

// The slider and the two lists stay on a blocked span while its offer is open, so that she can
// move one end and then the other to get across a gap.
live asked_for = @refused else session.chosen.span

fn ask_for(first: Int, last: Int) {
  claim before Desk.pick(_, picked) {
    picked is :seasons(span) and span.first == first and span.last == last
  }

  if Span.between(first, last) is some(span) { session.choose(:seasons(span)) }
}

fn decade(start: Int) -> Span {
  Span.between(max(start, first_year), min(start + 9, last_year))
    else panic("the league played then")
}

pub view SeasonsStep() {
  <Step control={:seasons} title="Seasons" hint="Hatching shows where the records run out.">
    <div class="timeline">
      <Strip refused={@refused}/>
      <Slider/>
    </div>
    <div class="options eras">
      <YearLists/>
      <Option pick={:seasons(all_time)} text="All time"/>
      for start in 1950..=last_year by 10 {
        <Option pick={:seasons(decade(start))} text="{start}s"/>
      }
      <Option pick={:seasons(Span { first: last_year, last: last_year })} text="Last season"/>
    </div>
  </Step>
}

view Slider() {
  claim never uses session.choose

  var thumbs = Range { low: @asked_for.first, high: @asked_for.last }

  // A key that's held down is a drag too, though each repeat has its own change event.
  var is_key_down = false

  fn let_go() {
    @is_key_down = false
    session.end_slide()
  }

  task follow {
    restart on @asked_for

    @thumbs = Range { low: @asked_for.first, high: @asked_for.last }
  }

  <range_slider.Slider
    class="slider"
    aria-label="Span of seasons"
    low_label="First season"
    high_label="Final season"
    min={first_year}
    max={last_year}
    value={edit @thumbs}
    on.input={if Span.between(@thumbs.low, @thumbs.high) is some(span) { session.slide_to(span) }}
    // A drag that ends where it began has no change event, but then it has nothing to settle.
    on.change={if not @is_key_down { let_go() }}
    on.keydown={
      if event.key.starts_with("Arrow") or event.key.starts_with("Page") { @is_key_down = true }
    }
    on.keyup={if @is_key_down { let_go() }}
    on.focusout={if @is_key_down { let_go() }}
  />
}

// Neither list goes past the other, so choosing one end never moves the other.
view YearLists() {
  claim never uses session.choose except [ask_for]

  <div class="years" class.refused={@refused is not none}>
    <select
      aria-label="From"
      value={Int(@asked_for.first)}
      on.change={ask_for(value, @asked_for.last)}
    >
      for year in first_year..=@asked_for.last { <option value={year}>"{year}"</option> }
    </select>
    "to"
    <select
      aria-label="To"
      value={Int(@asked_for.last)}
      on.change={ask_for(@asked_for.first, value)}
    >
      for year in @asked_for.first..=last_year { <option value={year}>"{year}"</option> }
    </select>
  </div>
}
