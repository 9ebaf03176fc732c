// A drawing of the part, with its uniform description. Whatever isn't known is dashed.
import ../parts/part { Attribute, Part }
import ../parts/wording
import ./outline { Outline, axis }

pub view Blueprint(part: Part) {
  live drawn = Outline(part)

  <figure class="blueprint">
    <svg viewBox="0 0 520 260" role="img" aria-label="Side view of the fastener">
      <Silhouette part={part} drawn={@drawn}/>
      <line class="axis" x1={@drawn.top - 16.0} x2={@drawn.tip + 12.0} y1={axis} y2={axis}/>
      <Dimensions part={part} drawn={@drawn}/>
      <text class="system" x="508" y="248">
        if part.system() is some(system) { "{system.name} thread" } else { "thread unknown" }
      </text>
    </svg>
    <figcaption>
      <small>"Uniform description"</small>
      <span class="uniform">{wording.describe(part)}</span>
    </figcaption>
  </figure>
}

pub view Thumbnail(part: Part) {
  <svg class="thumbnail" viewBox="20 25 410 210" aria-hidden="true">
    <Silhouette part={part} drawn={Outline(part)}/>
  </svg>
}

view Silhouette(part: Part, drawn: Outline) {
  <polygon
    class="shank"
    class.unknown={part.diameter() is none or part.spacing() is none or part.length is none}
    points={drawn.shank_points()}
  />
  <polygon class="head" class.unknown={part.head is none} points={drawn.head_points()}/>
  if drawn.shape is :hex | :flanged {
    width = (drawn.neck - drawn.top) * (if drawn.shape == :hex { 1.0 } else { 0.66 })
    <rect x={drawn.top} y={axis - drawn.radius * 0.86} width={width} height={drawn.radius * 1.72}/>
  }
  if drawn.is_shortened { <path class="break" d="M244 108 l-10 15 l10 14 l-10 15"/> }
}

view Dimensions(part: Part, drawn: Outline) {
  (from, tip) = (drawn.measured_from, drawn.tip)
  (upper, lower) = (axis - drawn.radius, axis + drawn.radius)
  middle = (from + tip) / 2.0

  <g data-attribute="diameter">
    <path d="M{tip + 6.0} {upper} h26 M{tip + 6.0} {lower} h26 M{tip + 24.0} {upper} V{lower}"/>
    <text x={tip + 34.0} y={axis + 5.0}>{label(part, :diameter)}</text>
  </g>
  <g data-attribute="spacing">
    <path d="M{(drawn.neck + tip) / 2.0} {upper - 5.0} L{middle + 30.0} 42 h14"/>
    <text x={middle + 50.0} y="47">{label(part, :spacing)}</text>
  </g>
  <g data-attribute="length">
    <path d="M{from} {axis + drawn.radius * drawn.shape.width + 5.0} V220 M{tip} {lower + 5.0} V220 M{from} 212 H{tip}"/>
    <text x={middle} y="236" text-anchor="middle">{label(part, :length)}</text>
  </g>
}

fn label(part: Part, attribute: Attribute) -> Text { wording.value(part, attribute) else "?" }
