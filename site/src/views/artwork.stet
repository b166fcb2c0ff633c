// Draws figures where the cloth has carried them.
import ../art/figure { Figure }
import ../art/marks { look_of }
import ../rules/card { Mark }
import ../rules/seam { Seam }
import ../rules/warp { Warp, pinned }
import ./paths { path_along, placed }

pub view MarkView(mark: Mark, seams: List<Seam>, warp: Warp) {
  live look = look_of(mark)

  <g class="mark" aria-label={if mark.shape is :words(phrase, _) { phrase }}>
    match @look {
      :drawn(figures) => <Artwork figures={figures} seams={seams} warp={warp}/>
      :typed(phrase, setting) => <text
        class="typed"
        transform={placed(warp.moved(pinned(setting.center, seams)), 0.0)}
        font-size={1.3 * setting.height}
        fill={mark.thread.color}
      >
        {phrase}
      </text>
    }
  </g>
}

pub view FlatMark(mark: Mark) { <MarkView mark={mark} seams={[]} warp={Warp([])}/> }

pub view Artwork(figures: List<Figure>, seams: List<Seam>, warp: Warp) {
  for i, figure in figures key i { <Warped figure={figure} seams={seams} warp={warp}/> }
}

view Warped(figure: Figure, seams: List<Seam>, warp: Warp) {
  live pins = figure.lines.map(line => line.map(at => pinned(at, seams)))

  <Painted
    figure={figure}
    path={@pins.map(line => path_along(line.map(pin => warp.moved(pin)))).join("")}
  />
}

view Painted(figure: Figure, path: Text) {
  match figure.paint {
    :fill => <path d={path} fill={figure.color} fill-opacity={figure.opacity}/>
    :line(width) => <path
      d={path}
      fill="none"
      stroke={figure.color}
      stroke-opacity={figure.opacity}
      stroke-width={width}
      stroke-linecap="round"
      stroke-linejoin="round"
    />
  }
}
