// While sheets are lifted off, this dims the cloth that they would always hide from a friend, and
// chalks a line round the rest.
import ../rules/geometry { card_height, card_width }
import ../state/desk
import ./paths { path_cut_by, path_of_openings }

pub view Veil() {
  live lifted = desk.pile.lifted
  live layers = desk.outlook.opened.layers[..@lifted].list()
  live cloths = @layers.map(layer => path_cut_by(layer.zippers))

  if @lifted == 0 { return }
  <mask id="hidden">
    for i, cloth in @cloths key i { <path d={cloth} fill="white" fill-rule="evenodd"/> }
  </mask>
  <mask id="shown">
    <rect width={card_width} height={card_height} fill="white"/>
    for i, cloth in @cloths key i { <path d={cloth} fill="black" fill-rule="evenodd"/> }
  </mask>
  <rect
    class="veil"
    width={card_width}
    height={card_height}
    fill="#1a1428"
    opacity="0.4"
    mask="url(#hidden)"
  />
  <g mask="url(#shown)" fill="none" stroke="white" stroke-width="5" stroke-dasharray="9 7">
    for i, layer in @layers key i { <path d={path_of_openings(layer.zippers)}/> }
  </g>
}
