// Draws figures where the cloth has carried them.
import browser
import ../art/figure { Figure }
import ../art/lettering { Setting }
import ../art/marks { Look, look_of }
import ../rules/card { Mark }
import ../rules/geometry { Point }
import ../rules/seam { Seam }
import ../rules/warp { Warp, pinned }
import ./paths { path_along, placed }

pub view MarkView(mark: Mark, seams: List<Seam>, warp: Warp) {
  live look = look_of(mark)

  <g class="mark" aria-label={if mark.shape is :words(phrase, _) { phrase }}>
    <LookView look={@look} color={mark.thread.color} seams={seams} warp={warp}/>
  </g>
}

pub view LookView(look: Look, color: Literal, seams: List<Seam>, warp: Warp) {
  match look {
    :drawn(figures) => <Artwork figures={figures} seams={seams} warp={warp}/>
    :typed(phrase, setting) => <Typed
      key={phrase}
      phrase={phrase}
      setting={setting}
      at={warp.moved(pinned(setting.center, seams))}
      color={color}
    />
  }
}

// A setting's width is only a guess, so type that turns out wider in this browser is made smaller.
view Typed(phrase: Text, setting: Setting, at: Point, color: Literal) {
  var width_in_ems = 0.0
  live full_size = 1.3 * setting.height
  live size = if @full_size * @width_in_ems > setting.width {
    setting.width / @width_in_ems
  } else {
    @full_size
  }

  fn measure(text: SVGTextElement) { @width_in_ems = text.get_computed_text_length() / @size }

  <text
    class="typed"
    transform={placed(at, 0.0)}
    font-size={@size}
    fill={color}
    on.mount={measure(element)}
  >
    {phrase}
  </text>
}

pub view FlatMark(mark: Mark) { <MarkView mark={mark} seams={[]} warp={Warp([])}/> }

pub view Artwork(figures: List<Figure>, seams: List<Seam>, warp: Warp) {
  for i, figure in figures key i { <Warped figure={figure} seams={seams} warp={warp}/> }
}

view Warped(figure: Figure, seams: List<Seam>, warp: Warp) {
  live pins = figure.lines.map(line => line.map(at => pinned(at, seams)))

  <Painted
    figure={figure}
    path={@pins.map(line => path_along(line.map(pin => warp.moved(pin)))).join("")}
  />
}

view Painted(figure: Figure, path: Text) {
  match figure.paint {
    :fill => <path d={path} fill={figure.color} fill-opacity={figure.opacity}/>
    :line(width) => <path
      d={path}
      fill="none"
      stroke={figure.color}
      stroke-opacity={figure.opacity}
      stroke-width={width}
      stroke-linecap="round"
      stroke-linejoin="round"
    />
  }
}
