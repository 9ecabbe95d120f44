// A drawing of a trace. Each tank has a lane, and each batch a column of its own, in the order that
// they started. So a line can leave a batch up or down, and run between lanes, without crossing
// another.
import browser
import icons { Icon }
import extra/zoomable { Zoom, Zoomable }
import ../../src/traces { Step, Trace }

const lane_height = 84
const box_height = 36
const column_gap = 32
const font_size = 14

// A short trace is drawn this wide too, so that it isn't blown up to fill the frame.
const least_columns = 7

// A narrower window would shrink even a short trace's text too far, so it opens the map zoomed in.
const narrow_window = 1000

data Point { x: Int, y: Int }

// The room for a tank's name, and for a batch's box.
data Widths { label: Int, box: Int }

pub view TraceMap(trace: Trace, delivery_code: Str) {
  live widths = widths_for(trace)
  live width = @widths.label + (@widths.box + column_gap) * max(trace.steps.size, least_columns)
  live height = lane_height * trace.tanks.size + 8
  var zoom = Zoom.new()

  // Phones also resize the window as it's scrolled, which mustn't undo the reader's own zoom.
  task fit_text {
    restart on @width, @height

    var fitted_to = 0
    loop {
      window_width = Window.size().0
      if window_width < narrow_window and window_width != fitted_to {
        await next_draw()
        frame = document.element("div.map-frame")
        @zoom = at_full_size(@width, @height, frame.client_width, frame.client_height)
      }

      fitted_to = window_width
      await Window.wait_for(["resize"])
    }
  }

  <figure class="trace-map">
    <div class="map-frame" style.height="{@height + 48}px">
      <Zoomable
        label="Map of the trace"
        zoom={edit @zoom}
        fills={true}
        most={F64(max(@width, @height)) / 250.0}
      >
        <svg
          viewBox="0 -4 {@width} {@height}"
          role="img"
          aria-label="The path from {delivery_code} through each tank. The list below says the same in words."
        >
          for lane, tank in trace.tanks {
            <rect class="lane" x="8" y={lane_y(lane) - 26} width={@width - 16} height="52" rx="26"/>
            <text class="lane-name" x="26" y={lane_y(lane)} font-size={font_size}>{tank.name}</text>
          }
          for i, step in trace.steps {
            <Arrows trace={trace} widths={@widths} step={step} to={center(trace, @widths, i)}/>
          }
          for i, step in trace.steps {
            <BatchBox step={step} box_width={@widths.box} middle={center(trace, @widths, i)}/>
          }
        </svg>
      </Zoomable>
    </div>
    <figcaption class="legend">
      <span><i class="key direct"></i>"Used {delivery_code}"</span>
      <span><i class="key indirect"></i>"Caught indirectly"</span>
      <span><i class="key by-tank"></i>"Tank not cleaned"</span>
      <span><i class="key by-leftovers"></i>"Leftovers"</span>
      <span><Icon name={icons.droplet}/>"Cleaned first"</span>
    </figcaption>
  </figure>
}

// Draws the lines that lead to one batch.
view Arrows(trace: Trace, widths: Widths, step: Step, to: Point) {
  live left = to.x - widths.box / 2

  for i, cause in step.causes key i {
    if cause is :tank(source) {
      <path
        class="by-tank"
        d="M{center(trace, widths, source).x + widths.box / 2} {to.y}H{@left - 2}m-6 -5l6 5l-6 5"
      />
    } else if cause is :leftovers(source) {
      start = center(trace, widths, source)
      side = if start.y > to.y { 1 } else { -1 }
      <path
        class="by-leftovers"
        d="M{start.x + 16} {start.y}V{to.y + side * lane_height / 2}H{to.x - 8}V{to.y + side * 20}"
      />
      <path class="arrowhead" d="M{to.x - 8} {to.y + side * 19}l-6 {side * 8}h12z"/>
    }
  }
  if step.cleaned_after is some(source) {
    <path
      class="stopped"
      d="M{center(trace, widths, source).x + widths.box / 2} {to.y}H{@left - 10}m0 -8v16"
    />
  }
}

view BatchBox(step: Step, box_width: Int, middle: Point) {
  <g
    class="batch"
    class.direct={step.causes.has(:delivery)}
    class.indirect={not step.causes.is_empty() and not step.causes.has(:delivery)}
    transform="translate({middle.x} {middle.y})"
  >
    <rect x={-box_width / 2} y={-box_height / 2} width={box_width} height={box_height} rx="8"/>
    <text font-size={font_size}>{step.sheet.code}</text>
    if step.sheet.was_cleaned {
      <path
        class="drop"
        d="M{2 - box_width / 2} -28c4 5 7 8 7 12a7 7 0 0 1 -14 0c0 -4 3 -7 7 -12z"
      />
    }
  </g>
}

fn lane_y(lane: Int) -> Int { lane * lane_height + lane_height / 2 }

fn center(trace: Trace, widths: Widths, position: Int) -> Point {
  lane = trace.tanks.find_where(tank => tank.id == trace.steps[position].sheet.tank_id)
    else panic("a trace has each step's tank")
  Point { x: widths.label + position * (widths.box + column_gap) + widths.box / 2, y: lane_y(lane) }
}

// A long name gets more room. Smaller text couldn't be read, and cutting it short could make two
// look alike.
fn widths_for(trace: Trace) -> Widths {
  longest_name = trace.tanks.map(tank => tank.name.char_count()).max() else 0
  longest_code = trace.steps.map(step => step.sheet.code.char_count()).max() else 0
  Widths { label: max(130, 40 + 10 * longest_name), box: max(84, 4 + 10 * longest_code) }
}

// Shows the drawing's top left corner, with its text at the size that it's set in.
fn at_full_size(width: Int, height: Int, frame_width: Int, frame_height: Int) -> Zoom {
  (across, down) = (F64(width) / F64(frame_width), F64(height) / F64(frame_height))
  Zoom.new(scale: max(across, down), x: 0.5 / max(across, 1.0), y: 0.5 / max(down, 1.0))
}
