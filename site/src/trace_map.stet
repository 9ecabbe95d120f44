// A drawing of a trace. Each tank has a lane, and each batch a column of its own, in the order that
// they started. So a line can leave a batch up or down, and run between lanes, without crossing
// another.
import icons { Icon }
import extra/zoomable { Zoomable }
import ../../src/traces { Step, Trace }

const label_width = 130
const column_width = 116
const lane_height = 84
const box_width = 84
const box_height = 36

// A short trace is drawn this wide too, so that it isn't blown up to fill the frame.
const least_columns = 7

data Point { x: Int, y: Int }

pub view TraceMap(trace: Trace, delivery_code: Str) {
  live width = label_width + column_width * max(trace.steps.size, least_columns)

  <figure class="trace-map">
    <div class="map-frame" style.height="{lane_height * trace.tanks.size + 56}px">
      <Zoomable label="Map of the trace" fills={true} most={F64(@width) / 250.0}>
        <svg
          viewBox="0 -4 {@width} {lane_height * trace.tanks.size + 8}"
          role="img"
          aria-label="The path from {delivery_code} through each tank. The list below says the same in words."
        >
          for lane, tank in trace.tanks {
            <rect class="lane" x="8" y={lane_y(lane) - 26} width={@width - 16} height="52" rx="26"/>
            <text class="lane-name" x="26" y={lane_y(lane)} font-size={fitting_size(tank.name)}>
              {tank.name}
            </text>
          }
          for i, step in trace.steps {
            <Arrows trace={trace} step={step} to={center(trace, i)}/>
          }
          for i, step in trace.steps { <BatchBox step={step} middle={center(trace, i)}/> }
        </svg>
      </Zoomable>
    </div>
    <figcaption class="legend">
      <span><i class="key direct"></i>"Used {delivery_code}"</span>
      <span><i class="key indirect"></i>"Caught indirectly"</span>
      <span><i class="key by-tank"></i>"Tank not cleaned"</span>
      <span><i class="key by-leftovers"></i>"Leftovers"</span>
      <span><Icon name={icons.droplet}/>"Cleaned first"</span>
    </figcaption>
  </figure>
}

// Draws the lines that lead to one batch.
view Arrows(trace: Trace, step: Step, to: Point) {
  live left = to.x - box_width / 2

  for i, cause in step.causes key i {
    if cause is :tank(source) {
      <path
        class="by-tank"
        d="M{center(trace, source).x + box_width / 2} {to.y}H{@left - 2}m-6 -5l6 5l-6 5"
      />
    } else if cause is :leftovers(source) {
      start = center(trace, source)
      side = if start.y > to.y { 1 } else { -1 }
      <path
        class="by-leftovers"
        d="M{start.x + 16} {start.y}V{to.y + side * lane_height / 2}H{to.x - 8}V{to.y + side * 20}"
      />
      <path class="arrowhead" d="M{to.x - 8} {to.y + side * 19}l-6 {side * 8}h12z"/>
    }
  }
  if step.cleaned_after is some(source) {
    <path
      class="stopped"
      d="M{center(trace, source).x + box_width / 2} {to.y}H{@left - 10}m0 -8v16"
    />
  }
}

view BatchBox(step: Step, middle: Point) {
  <g
    class="batch"
    class.direct={step.causes.has(:delivery)}
    class.indirect={not step.causes.is_empty() and not step.causes.has(:delivery)}
    transform="translate({middle.x} {middle.y})"
  >
    <rect x={-box_width / 2} y={-box_height / 2} width={box_width} height={box_height} rx="8"/>
    <text font-size={fitting_size(step.sheet.code)}>{step.sheet.code}</text>
    if step.sheet.was_cleaned {
      <path class="drop" d="M-40 -28c4 5 7 8 7 12a7 7 0 0 1 -14 0c0 -4 3 -7 7 -12z"/>
    }
  </g>
}

fn lane_y(lane: Int) -> Int { lane * lane_height + lane_height / 2 }

fn center(trace: Trace, position: Int) -> Point {
  lane = trace.tanks.find_where(tank => tank.id == trace.steps[position].sheet.tank_id)
    else panic("a trace has each step's tank")
  Point { x: label_width + position * column_width + box_width / 2, y: lane_y(lane) }
}

// A long name is set smaller, since cutting it short could make two look alike.
fn fitting_size(name: Str) -> Int { min(14, 130 / max(name.char_count(), 1)) }
