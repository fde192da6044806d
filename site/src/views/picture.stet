// Draws a sketch of the cave at one moment. Nothing here can be pressed.
import ../rules/draft { Draft }
import ../rules/ice { Column, Shaft, Side, Tick, Winter }
import ../rules/made_up { is_made_up }
import ../rules/sketch { Sketch }
import ../rules/surveys { count_rows }
import ./ids { Place }
import ./shapes { cell_height, cell_width }

// A card's picture leaves out the fine detail.
pub view Picture(sketch: Sketch, tick: Tick, place: Place, is_lit: Bool = false) {
  live id = place.number()
  live has_detail = place is :board | :example(_)
  live shafts = sketch.drafts.map(draft => draft.shaft)
  live hollow = shapes.hollow(@shafts)

  <svg
    class="picture"
    class.lit={is_lit}
    viewBox="0 0 {@shafts.size * cell_width} {count_rows(@shafts) * cell_height}"
    preserveAspectRatio="none"
    aria-hidden="true"
  >
    <defs>
      <clipPath id="hollow-{@id}"><path d={@hollow}/></clipPath>
      <radialGradient id="air-{@id}" r="0.7">
        <stop class="air-middle" offset="0"/>
        <stop class="air-edge" offset="1"/>
      </radialGradient>
      <pattern
        id="stripes-{@id}"
        width="20"
        height="20"
        patternUnits="userSpaceOnUse"
        patternTransform="rotate(45)"
      >
        <rect class="stripe pale" width="20" height="20"/>
        <rect class="stripe" width="7" height="20"/>
      </pattern>
    </defs>
    <path class="stratum outer" d={@hollow}/>
    <path class="stratum middle" d={@hollow}/>
    <path class="stratum inner" d={@hollow}/>
    <path fill="url(#air-{@id})" d={@hollow}/>
    <g clip-path="url(#hollow-{@id})">
      for at, draft in sketch.drafts key at {
        <g class="ice-column" transform="translate({at * cell_width + cell_width / 2} 0)">
          if @has_detail { <Cells draft={draft} tick={tick}/> }
          <Ice draft={draft} tick={tick} seed={at}/>
          if @has_detail {
            <MadeUp column={draft.slowest()} tick={tick} id={@id}/>
          }
        </g>
      }
      if is_lit and @has_detail { <Glitter shafts={@shafts}/> }
    </g>
  </svg>
}

// Specks of frost drift through a solved cave. Each is a line of no length, which stays round
// however the picture is stretched.
view Glitter(shafts: List<Shaft>) {
  <g>
    for at, (x, y) in shapes.scatter(shafts) key at {
      <path
        class="speck"
        d="M{x},{y}h0"
        style.animation-delay="{-at * 370}ms"
        stroke-width={2 + at % 3}
      />
    }
  </g>
}

// The cells are tinted, since a tapering spike is hard to count by eye.
view Cells(draft: Draft, tick: Tick) {
  for row in draft.shaft.top..draft.shaft.bottom() {
    is_ice = draft.slowest().shows_ice(tick, row)
    <rect
      class="cell"
      class.ice={is_ice}
      class.maybe={not is_ice and draft.fastest().shows_ice(tick, row)}
      data-row={row + 1}
      x={2 - cell_width / 2}
      y={row * cell_height + 2}
      width={cell_width - 4}
      height={cell_height - 4}
      rx="5"
    />
  }
}

// Stripes are laid over the ice that's only a guess.
view MadeUp(column: Column, tick: Tick, id: Int) {
  for row in column.shaft.top..column.shaft.bottom() if is_made_up(column, tick, row) {
    <rect
      class="made-up"
      fill="url(#stripes-{id})"
      data-row={row + 1}
      x={4 - cell_width / 2}
      y={row * cell_height + 2}
      width={cell_width - 8}
      height={cell_height - 4}
      rx="5"
    />
  }
}

// Each winter's ice is a layer around the last, like the rings of a tree. Where a rate is still
// undecided, a dashed outline shows how far the spike might reach.
view Ice(draft: Draft, tick: Tick, seed: Int) {
  live column = draft.slowest()
  live hanging = @column.length(:hanging, tick)
  live is_joined = @hanging + @column.length(:rising, tick) == draft.shaft.height

  if draft.shaft.known_pillar is some(winter) {
    <path
      class="known-pillar winter-{winter.name}"
      class.due={tick >= winter.tick}
      class.joined={@is_joined}
      d={shapes.pillar(draft.shaft, draft.shaft.height / 2)}
    />
  }
  <path
    class="pillar winter-{(@column.joins_in() else Winter.third).name}"
    class.joined={@is_joined}
    d={shapes.pillar(draft.shaft, @hanging)}
  />
  for side in Side.all {
    shape = shapes.spike(2 * seed + Int(side))
    base = if side == :hanging { draft.shaft.top } else { draft.shaft.bottom() }
    flip = if side == :hanging { 1 } else { -1 }
    <g class="spike {side.name}" transform="translate(0 {base * cell_height}) scale(1 {flip})">
      if not draft.guess(side).is_settled() and tick > 0 {
        <g class="ghost-spike" style.scale="{girth(tick)} {stretch(draft.longest(side, tick))}">
          <path d={shape.outline}/>
        </g>
      }
      for winter in Winter.all.reversed() {
        until = min(tick, winter.tick)
        <g
          class="layer winter-{winter.name}"
          style.scale="{girth(until)} {stretch(@column.length(side, until))}"
        >
          <path class="body" d={shape.outline}/>
          <path class="facet" d={shape.facet}/>
        </g>
      }
    </g>
  }
}

// A spike's shape is 100 units long and reaches 100 to each side, so these scale it into place.
fn girth(tick: Tick) -> F64 { F64(26 + tick) / 100.0 }

fn stretch(length: Int) -> F64 { F64(length * cell_height) / 100.0 }
