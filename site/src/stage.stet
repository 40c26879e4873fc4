// The crowd on its carpet, with a ribbon under each handhold.
import ./cast
import ./figure { Figure }
import ./grid { Crowd }
import ./groups { Group }
import ./holds { Holds }
import ./layout { margin, place_of, row_height, row_middle }

pub view Scene(crowd: Crowd, holds: Holds) {
  size = layout.stage_size(crowd)

  <svg class="scene" viewBox="0 0 {size.x} {size.y}" role="img" aria-label="The guests">
    for row in 0..crowd.rows {
      <rect
        class="runner"
        x={margin}
        y={row_middle(row) - row_height / 2 + 4}
        width={size.x - 2 * margin}
        height={row_height - 8}
        rx="12"
      />
    }
    for group in groups.groups_in(holds, crowd) key group.members[0] {
      if group.shape != :alone { <Ribbon group={group}/> }
    }
    for guest in crowd.guests() {
      place = place_of(guest)
      <g class="guest" data-name={cast.name_of(guest)} transform="translate({place.x} {place.y})">
        <Figure guest={guest} arms={layout.arms_of(guest, holds)}/>
      </g>
    }
  </svg>
}

view Ribbon(group: Group) {
  points = group.members.map(guest => "{place_of(guest).x},{place_of(guest).y}").join(" ")

  if group.shape == :ring {
    <polygon class="ribbon ring" points={points}/>
  } else {
    <polyline class="ribbon chain" points={points}/>
  }
}
