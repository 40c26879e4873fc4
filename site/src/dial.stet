// The dial at the end of a row. It shows how many really jumped, and below that how many would jump
// if the player's marks were right.
import ./layout { Point }

pub view Dial(place: Point, seen: Int, marked: Int) {
  <g
    class="dial"
    class.quiet={seen == 0 and marked == 0}
    class.met={marked == seen}
    class.over={marked > seen}
    transform="translate({place.x} {place.y})"
  >
    <path class="divider" d="M-48-50v100"/>
    <circle class="face" cy="-12" r="34"/>
    <text class="seen" y="-2">{seen}</text>
    <text class="legend" y="11">"jumped"</text>
    <text class="yours" y="46">"yours " <tspan class="marked">{marked}</tspan></text>
  </g>
}
